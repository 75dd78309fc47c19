import ./dealer { Rank, deal }
import ./plumbing { Plumbing, Site }

// The minutes of the untouched hour in which each site boils, if those in `unlit` never do. This is
// worked out from README.md's rules, a chamber at a time, and shares nothing with water.stet.
fn boil_times(geyser: Plumbing, unlit: [Site]) -> List<List<Int>> {
  var arriving = List.filled(5, List.filled(61, 0)), boils = List.filled(5, List<Int>())
  for at, site in Site.all {
    chamber = geyser.at(site) else continue
    var held = 0, degrees = 10
    for minute in 1..=60 {
      if held == chamber.capacity and not unlit.has(site) {
        degrees += chamber.flame.degrees_a_minute
      }

      held += chamber.spring + arriving[at][minute]
      var onward = max(held - chamber.capacity, 0)
      held -= onward
      if degrees >= 100 {
        boils[at].push(minute)
        if not site.has_vent { onward += held }
        held = 0
        degrees = 10
      }

      if chamber.outlet is some(target) { arriving[Int(target)][minute] += onward }
    }
  }

  boils
}

fn figure_before(text: Str, noun: Str) -> Int? {
  (before, some(_)) = text.cut_text(" {noun}") else return none
  (try before.cut_last(' ').1).to_int()
}

test "in every model, a chamber is blamed exactly when its boiling changes Old Tardy's times" {
  set_time_limit(120s)
  rank = each(Rank.junior, Rank.ranger, Rank.naturalist, Rank.geologist)
  for serial in 1..=999 {
    model = deal(rank, serial)
    (said, usual) = (why_late(model), boil_times(model.geyser, []))
    uphill = Site.all[..4]
    guilty = uphill.filter(site => boil_times(model.geyser, [site])[4] != usual[4])
    named = uphill.filter(site => said.contains(site.label))
    expect (serial, named.sorted_by(site => said.find_bytes(site.label) else 0)) == (serial, guilty)

    guilty_vents = guilty.filter(site => site.has_vent)
    thrown =
      guilty_vents.sum(vent => usual[Int(vent)].size * (model.geyser.at(vent)?.capacity else 0))
    expect figure_before(said, "units") == if guilty_vents.is_empty() { none } else { some(thrown) }
    expect said.contains("lets it go in a rush") == guilty.any(site => not site.has_vent)
    expect said.contains("No one chamber does it alone") == guilty.is_empty()

    gaps = List.filled_by(usual[4].size - 1, nth => usual[4][nth + 1] - usual[4][nth]).sorted()
    expect said.ends_with("from {gaps[0]} to {gaps[gaps.size - 1]} minutes.")
  }
}
