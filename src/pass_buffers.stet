// The memory that one pass leaves to the next.
import ./band_pipeline { Pipeline }
import ./heap
import ./method { Pass }

// A pass in bands keeps its buffers in the pipeline. One in tiles frees them, and the heap keeps
// them.
pub type PassBuffers { pub pipeline: Pipeline, last_pass: Pass? = none }

pub fn PassBuffers.new() -> PassBuffers { PassBuffers { pipeline: Pipeline() } }

// A pass may need all of the memory, so the last one's buffers go unless it can reuse them.
pub fn PassBuffers.prepare_for(edit self, pass: Pass) {
  if @last_pass is some(last) and not last.has_buffers_of(pass) {
    @pipeline = Pipeline()
    heap.trim(last.needs().memory)
  }

  @last_pass = pass
}
