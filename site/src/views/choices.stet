// A question with a row of answers, of which one is chosen.
pub view Choices<T: Equal + Owned + Copy>(
  question: Str,
  items: [T],
  chosen: T,
  on.choose: T,
  label: view(T),
) {
  <fieldset>
    <legend>{question}</legend>
    <div class="segmented">
      for i, item in items key i {
        <button aria-pressed={item == chosen} on.click={on.choose(item)}>label(item)</button>
      }
    </div>
  </fieldset>
}
