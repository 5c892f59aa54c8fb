import site
import ./scene
import ./views/canvas { Canvas }

const config = site.Config { wasm: ["site/src/pictures/tracer"] }

view Page() {
  <main>
    if scene.frame is some(frame) {
      <Canvas picture={frame.whole} style.width="800px"/>
      for i, layer in frame.layers key i { <Canvas picture={layer} style.width="400px"/> }
    }
  </main>
}
