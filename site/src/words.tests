import ./by_hand { work_out }
import ./dealer { Rank, deal }

fn figure_before(text: Str, noun: Str) -> Int? {
  (before, some(_)) = text.cut_text(" {noun}") else return none
  (try before.cut_last(' ').1).to_int()
}

test "in every model, a chamber is blamed exactly when its boiling changes Old Tardy's times" {
  set_time_limit(120s)
  rank = each(Rank.junior, Rank.ranger, Rank.naturalist, Rank.geologist)
  for serial in 1..=999 {
    model = deal(rank, serial)
    (said, usual) = (why_late(model), work_out(model.geyser, []))
    times = usual.boil_times(:old_tardy)
    uphill = Site.all[..4]
    guilty =
      uphill.filter(site => work_out(model.geyser, [], unlit: site).boil_times(:old_tardy) != times)
    named = uphill.filter(site => said.contains(site.label))
    expect (serial, named.sorted_by(site => said.find_bytes(site.label) else 0)) == (serial, guilty)

    guilty_vents = guilty.filter(site => site.has_vent)
    thrown = guilty_vents.sum(vent => usual.boiled[Int(vent)].sum())
    expect figure_before(said, "units") == if guilty_vents.is_empty() { none } else { some(thrown) }
    expect said.contains("lets it go in a rush") == guilty.any(site => not site.has_vent)
    expect said.contains("No one chamber does it alone") == guilty.is_empty()

    gaps = List.filled_by(times.size - 1, nth => times[nth + 1] - times[nth]).sorted()
    expect said.ends_with("from {gaps[0]} to {gaps[gaps.size - 1]} minutes.")
  }
}
