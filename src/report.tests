import ./banding { Banding }

test "a pass in bands says which rows may be half overwritten" {
  grid = Dimensions { width: 9, height: 11 }
  bands = Banding { grid, steps: 2, piece_rows: 4, band_pieces: 1, workers: 1, ring_bytes: 999 }
  pass = BandPass { ..BandPass(bands, 5), done_rows: 6, saved_pieces: 3 }
  expect status(:in_bands(pass))
    == "9 x 11 cells between steps 5 and 7, with 6 of 11 rows done, and the next 5 being overwritten"
}
