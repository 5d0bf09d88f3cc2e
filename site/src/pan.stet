// A tenor pan from above, with its notes in three rings.

data Ring { notes: Int, distance: F64, width: F64, length: F64 }

const rings: List<Ring> = [
  Ring { notes: 12, distance: 36.0, width: 7.6, length: 9.0 },
  Ring { notes: 12, distance: 20.5, width: 4.0, length: 4.6 },
  Ring { notes: 5, distance: 8.5, width: 3.4, length: 3.4 },
]

pub view Pan() {
  <svg class="pan" viewBox="-50 -50 100 100" aria-hidden="true">
    <circle r="48"/>
    for i, ring in rings key i {
      for note in 0..ring.notes {
        <ellipse
          cy={ring.distance}
          rx={ring.width}
          ry={ring.length}
          transform="rotate({note * 360 / ring.notes})"
        />
      }
    }
  </svg>
}
