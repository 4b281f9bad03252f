// Finding the browser's GPU, and reading from it.
import gpu

pub var has_gpu: Bool? = none

// A browser may take its GPU away, as after a long sleep, and then have none for a while.
task find_gpu {
  loop {
    @has_gpu = await gpu.start()
    if @has_gpu == true {
      await gpu.lost()
      @has_gpu = none
    }

    await sleep(2s)
  }
}

// A buffer's items, or none if the GPU is lost first. Every read has to go through this, since a
// plain one would then wait forever.
pub fn read_back<T: Plain>(buffer: gpu.Buffer<T>) -> List<T>? {
  await race(
    () => some(await buffer.read()),
    () => {
      await until @has_gpu != true
      none
    },
  )
}
