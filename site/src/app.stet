import icons { Icon }
import site
import widgets/toasts
import ./desk
import ./restart
import ./rules/plan
import ./rules/planner
import ./rules/squares
import ./rules/tradeoff
import ./views/inspector { Inspector }
import ./views/preview { Preview }
import ./views/results { Results }
import ./views/timings { Timings }
import ./views/verdict { Verdict }

const config = site.Config { wasm: ["site/src/pictures/tracer"] }

// No view can make a plan of its own. The chart tries other budgets, and the note tries the switch
// the other way, but they give out only the grain.
claim never uses plan.Plan.of except [
  planner.plan_for,
  tradeoff.compare,
  tradeoff.grain_if_switched,
]

claim never uses planner.plan_for except [desk.current_plan, desk.previewed_plan]
claim never uses squares.Squares.of except [desk.squared_settings]

// Looking at a plan changes no answer.
claim never uses desk.change_sheet except [Inspector, Timings, restart.start_over, desk.keep_trial]

// A trial's plan stays at the top of the page.
claim never uses desk.previewed_plan except [Preview, Verdict]

// So the claims of these two cover all that the page copies.
claim never uses Clipboard except [desk.copy_plan, desk.copy_squares]

// An artist's picture is never sent anywhere, and all that's kept is a `Saved`, which has no
// picture.
claim never uses network
claim never uses Storage.set except [desk.save]

view Page() {
  <main class="dark">
    <header class="masthead">
      <hgroup>
        <h1>"Where the Grain Comes From"</h1>
        <p>
          "Halving a render's grain takes four times the samples. Find the light that's to blame, and spend the farm's hours there."
        </p>
      </hgroup>
      <ShotPicker/>
    </header>
    <section class="overview" aria-label="Overview">
      <Preview/>
      <Verdict/>
    </section>
    <Step id="inspect" number={1} title="Inspect one layer at a time">
      view lead() {
        "Grain from every kind of light piles up in the finished frame. Alone, each layer is easy to judge."
      }
      <Inspector/>
    </Step>
    <Step id="time" number={2} title="Time a test frame">
      view lead() {
        "To time a layer, render the frame with and without it, and take the difference."
      }
      <Timings/>
    </Step>
    <Step id="plan" number={3} title="Send it to the farm">
      view lead() {
        if desk.sheet.moves_samples {
          "Caps come first. Then each sample goes where a second of rendering removes the most grain. A clean layer gets no more than in its test."
        } else {
          "Each extra sample goes where a second of rendering removes the most grain. A clean layer gets none."
        }
      }
      <Results/>
    </Step>
    <toasts.ToastList/>
  </main>
}

view ShotPicker() {
  <div class="row">
    <div class="segmented" role="group" aria-label="Shot">
      <button aria-pressed={desk.is_example} on.click={desk.show_example(true)}>
        "Example shot"
      </button>
      <button aria-pressed={not desk.is_example} on.click={desk.show_example(false)}>
        "My shot"
      </button>
    </div>
    <button class="ghost" on.click={restart.start_over()}>
      <Icon name={icons.rotate_ccw}/>"Start over"
    </button>
  </div>
}

view Step(number: Int, title: Str, lead: view(), children: view(), ...section) {
  <section class="step" aria-label={title} ...>
    <hgroup>
      <h2><span class="step-number">"{number}"</span>{title}</h2>
      <p>lead()</p>
    </hgroup>
    children()
  </section>
}
