// One numbered, ruled part of the return.
pub view Part(
  number: Int,
  title: Str,
  guidance: Str = "",
  prints_guidance: Bool = true,
  children: view(),
) {
  <section id="part-{number}" aria-label={title}>
    <header>
      <h2><span class="caption">"Part {number}"</span>" {title}"</h2>
      <p class="small-print" class.screen-only={not prints_guidance}>{guidance}</p>
    </header>
    children()
  </section>
}
