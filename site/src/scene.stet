// The stand-in scene, which is traced on another core while the page opens.
import worker
import ./pictures/tracer { Frame }

pub var frame: Frame? = none

task trace_scene {
  // If a worker can't be loaded, the page pauses to do the work itself.
  @frame = await worker.run(() => tracer.trace_frame()) else tracer.trace_frame()
}
