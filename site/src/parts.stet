// Small views that several screens draw.

// Tells a rewritten version from the one that the band heard before.
pub view TakeBadge(revision: Int) {
  if revision > 1 {
    " "
    <span class="badge">"Take {revision}"</span>
  }
}
