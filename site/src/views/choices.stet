// A row of buttons, of which one is pressed.
pub view Choices<T: Equal + Owned + Copy>(
  title: Str,
  items: [T],
  chosen: T,
  on.choose: T,
  label: view(T),
) {
  <div class="segmented" role="group" aria-label={title}>
    for i, item in items key i {
      <button aria-pressed={item == chosen} on.click={on.choose(item)}>label(item)</button>
    }
  </div>
}
