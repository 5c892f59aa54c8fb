import site
import ./views/preview { Preview }
import ./views/verdict { Verdict }

const config = site.Config { wasm: ["site/src/pictures/tracer"] }

view Page() {
  <main class="dark">
    <header class="masthead">
      <hgroup>
        <h1>"Where the Grain Comes From"</h1>
        <p>
          "Halving a render's grain takes four times the samples. Find the light that's to blame, and spend the farm's hours there."
        </p>
      </hgroup>
    </header>
    <section class="overview" aria-label="Overview">
      <Preview/>
      <Verdict/>
    </section>
  </main>
}
