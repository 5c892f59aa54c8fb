// The questions about specks, which lead to a remedy and never to a sample count.
import icons { Icon }
import ../desk
import ../rules/layers { Layer }
import ../rules/specks { Diagnosis, Motion }
import ./choices { Choices }
import ./swatches { SpeckSwatches }

pub view SpeckCheck(layer: Layer, ...div) {
  live sighting = desk.sheet.sighting(layer)

  <div class="speck-check" ...>
    <SpeckSwatches layer={layer}/>
    <div class="follow-up">
      if specks.diagnose(@sighting) is some(diagnosis) {
        <Choices
          question="Render it with another seed. What do the specks do?"
          items={Motion.all}
          chosen={@sighting.motion}
          on.choose={desk.set_motion(layer, value)}
        >
          view label(motion) { {motion.label} }
        </Choices>
        <Remedy layer={layer} diagnosis={diagnosis}/>
      } else {
        <p class="muted">
          "Grain is spread evenly, and fades as samples are added. A speck is one pixel that's far too bright, and it can outlast thousands of samples. So specks get a remedy of their own, and none of the farm's hours."
        </p>
      }
    </div>
  </div>
}

pub view Remedy(layer: Layer, diagnosis: Diagnosis) {
  <div class="remedy" data-layer={layer.name}>
    <Icon name={icons.sparkles}/>
    <p><b>"{layer.label}: {diagnosis.title.lower_ascii()}."</b>" {diagnosis.remedy(layer)}"</p>
  </div>
}
