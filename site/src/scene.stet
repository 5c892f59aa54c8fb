// The stand-in scene, which is traced on another core while the page opens.
import worker
import ./pictures/tracer { Frame }

pub var frame: Frame? = none

task trace_scene { @frame = await worker.run(() => tracer.trace_frame()) }
