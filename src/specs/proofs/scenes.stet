part of scenes

// Panels that tie as the reference give the same loss.
pub proof fn any_reference_will_do(scene: Scene, panel: Int, reference: Int) {
  claim if scene.is_compared(panel) and scene.is_reference(reference) {
    scene.lost(panel) == max(scene.if_as_bright(panel, reference) - scene.output(panel), 0)
  }

  if scene.is_reference(reference)
      and range_list(0, scene.panels.size).find_where(other => scene.is_reference(other))
        is some(first) {
    shares_are_ordered(
      scene.output(first),
      scene.rating(first),
      scene.output(reference),
      scene.rating(reference),
      scene.rating(panel),
    )
    shares_are_ordered(
      scene.output(reference),
      scene.rating(reference),
      scene.output(first),
      scene.rating(first),
      scene.rating(panel),
    )
  }
}

// If a / b is at most c / d, it's still so once both are scaled and rounded down.
proof fn shares_are_ordered(a: Int, b: Int, c: Int, d: Int, scale: Int) {
  require a >= 0, b > 0, c >= 0, d > 0, scale >= 0, a * d <= c * b

  claim a * scale / b <= c * scale / d

  share = a * scale / b
  prove share * b * d <= a * d * scale <= c * b * scale
}
