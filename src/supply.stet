// Finds who supplied a lot, by reading its trail backward. No supplier is saved with a lot, so this
// works as well for those from before there were returns.
import ./state { Trail }

// Whoever forwarded this lot's oysters to its holder, or none if they're back where they began.
//
// It reads only the shipments of this lot and of those that it was cut from.
pub fn supplier_of(trail: Trail, lot_id: Str) -> Text? {
  var id: Text = lot_id, cut_at: (Text, Text)? = none

  // Each return that was received undoes the latest forwarding that's left.
  var undone = 0
  loop {
    var source: (Text, (Text, Text))? = none, was_received = false
    for row in trail.all_with_key(it => it.journey, id).before(cut_at).reversed() {
      step = row.value()
      if was_received and step.action is :returned { undone += 1 }
      if was_received and step.action is :forwarded {
        if undone == 0 { return step.account }
        undone -= 1
      }

      was_received = step.action is :received
      if step.cut_from is some(whole) { source = (whole, row.key()) }
    }

    // A piece shares its lot's past, but only up to the cut.
    (whole, key) = try source
    id = whole
    cut_at = key
  }
}
