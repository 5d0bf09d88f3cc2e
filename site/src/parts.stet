// Small views that several screens draw.
import icons { Icon }
import ../../share/lengths { Length }
import ../../share/scores
import ../../src/roles { Role }

// Tells a rewritten version from the one that the band heard before.
pub view TakeBadge(number: Int) {
  if number > 1 {
    " "
    <span class="badge">"Take {number}"</span>
  }
}

pub view Score(tenths: Int?) {
  if tenths is some(score) {
    <span class="score"><Icon name={icons.star}/>{scores.shown(score)}</span>
  } else {
    <span class="score unrated">"Unrated"</span>
  }
}

pub view GivenStars(stars: Int) {
  <span class="stars" role="img" aria-label={stars.with_noun("star", "stars")}>
    {"★".repeat(stars)}
  </span>
}

pub view VersionLength(length: Length?) {
  if length is some(timed) {
    <span class="length"><Icon name={icons.timer}/>"{timed}"</span>
  } else {
    <span class="length untimed">"Untimed"</span>
  }
}

pub table role_title(role: Role) -> Str {
  :waiting  => "Waiting"
  :player   => "Player"
  :leader   => "Section leader"
  :arranger => "Arranger"
}
