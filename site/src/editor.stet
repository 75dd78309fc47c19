// The panel in which the cutaway's chambers are set.
import icons { Icon }
import widgets/dialog
import widgets/tabs
import widgets/toasts
import ./display
import ./drafting
import ./notebook { trial_name }
import ./playback
import ./plumbing { Chamber, Flame, Site }
import ./readings { first_mismatch }
import ./session
import ./undo_redo { UndoRedo }
import ./water
import ./words

pub view Editor() {
  <section class="step editor">
    <div class="heading">
      <h2>"Build the cutaway"</h2>
      <UndoRedo
        can_undo={drafting.can_undo}
        can_redo={drafting.can_redo}
        on.undo={drafting.step_back()}
        on.redo={drafting.step_forward()}
      />
    </div>
    <tabs.Tabs
      id="sites"
      aria-label="Sites"
      items={drafting.sites}
      selected={drafting.site}
      on.select={drafting.choose(value)}
    >
      view label(site) { {site.label} }
    </tabs.Tabs>
    <tabs.Panel id="sites" class="site">
      match session.current.cutaway.at(drafting.site) {
        some(chamber) => <Settings site={drafting.site} chamber={chamber}/>
        none => <SolidRock site={drafting.site}/>
      }
    </tabs.Panel>
    <Comparison/>
    // This goes by the trials and not by the model, or it would tell when the cutaway is exact.
    <button
      class="ghost small"
      disabled={session.unmatched_trials.is_empty()}
      on.click={offer_hint()}
    >
      <Icon name={icons.drill}/>"Stuck? Drill a core sample"
    </button>
  </section>
}

action offer_hint() {
  skip if running

  asked_about = copy session.current.model
  detail = "It puts right the highest site that's wrong. That costs a star, though never your last."
  if not await dialog.confirm("Drill a core sample?", detail: detail, accept: "Drill") { return }

  // Another tab may have dealt a new geyser while the question was open.
  if session.current.model != asked_about { return }
  site = drafting.drill() else return
  if session.current.cutaway.at(site) == asked_about.geyser.at(site) {
    toasts.show("{site.label} is now just as it is in the model.")
  } else {
    toasts.show(
      "{site.label} is now right. The model has the two pocket sites the other way around, "
        + "but no experiment can tell."
    )
  }
}

view SolidRock(site: Site) {
  <div class="rock">
    <p>
      if site.has_vent {
        "If {site.label} erupts, there's a chamber under it, which holds just as much as it throws."
      } else {
        "A pocket has no vent. When it boils, it rumbles, and all its water shoots down its channel."
      }
    </p>
    <button on.click={drafting.dig(site, Chamber {})}>
      <Icon name={icons.shovel}/>"Dig a chamber here"
    </button>
  </div>
}

view Settings(site: Site, chamber: Chamber) {
  <Setting name="Holds">
    for capacity in 2..=9 {
      <Choice
        setting="Holds"
        label="{capacity}"
        is_chosen={capacity == chamber.capacity}
        on.choose={drafting.dig(site, Chamber { ..chamber, capacity })}
      />
    }
  </Setting>
  <Setting name="Spring">
    for spring in 0..=2 {
      <Choice
        setting="Spring"
        label={if spring == 0 { "none" } else { "{spring} a min" }}
        is_chosen={spring == chamber.spring}
        on.choose={drafting.dig(site, Chamber { ..chamber, spring })}
      />
    }
  </Setting>
  <Setting name="Boils in">
    for flame in Flame.all {
      <Choice
        setting="Boils in"
        label="{water.minutes_to_boil(flame)} min"
        is_chosen={flame == chamber.flame}
        on.choose={drafting.dig(site, Chamber { ..chamber, flame })}
      />
    }
  </Setting>
  <div class="setting">
    <Outlets key={site} site={site} outlet={chamber.outlet}/>
    <button class="ghost small" on.click={drafting.fill_in(site)}>"Fill in"</button>
  </div>
}

// A walk through the list ends when the focus leaves it, and never carries over to a new list.
view Outlets(site: Site, outlet: Site?) {
  <label for="outlet">"Spills into"</label>
  <select
    id="outlet"
    value={outlet?.name else "drain"}
    on.change={drafting.walk_to(site, Site.from_name(value))}
    on.blur={drafting.end_walk()}
    on.mount={drafting.end_walk()}
  >
    <option value="drain">"The drain"</option>
    for target in drafting.sites if site.is_above(target) {
      <option value={target.name}>{target.label}</option>
    }
  </select>
}

view Setting(name: Str, children: view()) {
  <div class="setting">
    <span>{name}</span>
    <div class="segmented" role="group" aria-label={name}>children()</div>
  </div>
}

view Choice(setting: Str, label: Str, is_chosen: Bool, on.choose) {
  <button aria-label="{setting} {label}" aria-pressed={is_chosen} on.click={on.choose()}>
    {label}
  </button>
}

view Comparison() {
  <p role="status" class="comparison" class.agreed={session.unmatched_trials.is_empty()}>
    if first_mismatch(display.real_hour, display.drawn_hour) is some(found) {
      "{words.difference(found)} "
      <button class="link" on.click={playback.seek(found.minute)}>"Show me"</button>
    } else if session.unmatched_trials.first() is some(number) {
      "This hour matches, but “{trial_name(number)}” doesn't. "
      <button class="link" on.click={session.choose_trial(number)}>"Show me"</button>
    } else {
      "Your cutaway behaves just like the model, in every trial so far."
    }
  </p>
}
