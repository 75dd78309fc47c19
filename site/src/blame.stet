// Whose fault it is that Old Tardy can't keep time.
import ./plumbing { Plumbing, Site }
import ./pours { hour }
import ./readings { first_difference }
import ./water { run }

// The chambers that are to blame, from the top of the hill down.
pub fn culprits(geyser: Plumbing) -> List<Site> {
  claim every site: Site {
    result.has(site) == (site != :old_tardy and moves_old_tardy(geyser, site))
  }

  Site.all.filter(site => site.is_above(:old_tardy) and moves_old_tardy(geyser, site))
}

// Whether Old Tardy's times in the untouched hour would differ with just this flame put out.
fn moves_old_tardy(geyser: Plumbing, site: Site) -> Bool {
  claim result == any minute in 1..=hour {
    (run(geyser, [])[minute].pool(:old_tardy).boiled == 0)
      != (run(geyser, [], unlit: site)[minute].pool(:old_tardy).boiled == 0)
  }

  // Old Tardy always throws the same amount, so its lane can differ only in its times.
  first_difference(run(geyser, []), run(geyser, [], unlit: site), :old_tardy) is not none
}
