// Where families are marked as they come and go. Anonymous donors aren't on this list.
import icons { Icon }
import locale
import messages
import widgets/menus
import ../rules/spelling
import ../rules/sponsors { Presence, Sponsor, SponsorId }
import ../state
import ./reader
import ./sponsor_form { SponsorForm }

table Say                      | text: Literal? {
  heading                      | `At the door`
  tally(here: Int, total: Int) | `{here} of {total} in the hall`
  search                       | `Find a family`
  no_match                     | `Nobody on the list has that name.`
  nobody                       | `There's nobody to mark yet.`
  add                          | `Add padrino`
  arrive                       | `Check in`
  arrive_named(name: Text)     | `Check in {name}`
  thanked                      | `Thanked`
  leaves_at(time: Text)        | `Leaves at {time}`
  expected                     | `Not here yet`
  here                         | `In the hall`
  leaving                      | `Leaving`
  gone                         | `Has left`
}

Say is translated

table describe(presence: Presence) -> Say {
  :expected => :expected
  :here     => :here
  :leaving  => :leaving
  :gone     => :gone
}

data Family { key id: SponsorId, name: Text, sponsor: Sponsor }

// The order doesn't depend on who has come, so that no row moves under her finger.
fn alphabetical(all: Map<SponsorId, Sponsor>) -> List<Family> {
  var families = List<Family>()
  for id, sponsor in all {
    if sponsor.name is some(name) { families.push(Family { id, name, sponsor }) }
  }

  locale.sort_by(edit families, family => family.name)
  families
}

pub view Door() {
  var search = ""
  var is_adding = false
  live families = alphabetical(state.dance.sponsors)
  live found =
    @families.filter(family => spelling.is_found_by(family.name, family.sponsor.note, @search))
  live in_hall = @families.count(family => family.sponsor.is_in_hall())

  <section id="door" class="sheet door">
    <header>
      <hgroup><h2>{say(:heading)}</h2><p>{say(:tally(@in_hall, @families.size))}</p></hgroup>
      <button class="ghost icon" aria-label={say(:add)} on.click={@is_adding = true}>
        <Icon name={icons.user_plus}/>
      </button>
    </header>
    <input
      type="search"
      autocomplete="off"
      aria-label={say(:search)}
      placeholder={say(:search)}
      value={edit @search}
    />
    if @found.is_empty() {
      <p class="empty">
        {say(if @families.is_empty() { :nobody } else { :no_match })}
      </p>
    }
    <ul>
      for family in @found { <FamilyRow family={family}/> }
    </ul>
  </section>
  if @is_adding { <SponsorForm id={none} on.close={@is_adding = false}/> }
}

view FamilyRow(family: Family) {
  <li tabindex="-1">
    <div>
      <strong class="name" translate="no">{family.name}</strong>
      <small>
        if state.dance.is_thanked(family.id) {
          <span class="success"><Icon name={icons.check}/>{say(:thanked)}</span>
        } else if family.sponsor.leaves_at is some(time) {
          <span class="warning">{say(:leaves_at(reader.time(time)))}</span>
        }
        {reader.gifts(family.sponsor)}
      </small>
    </div>
    if family.sponsor.presence is :expected {
      <button
        class="arrive"
        aria-label={say(:arrive_named(family.name))}
        on.click={state.mark(state.as_shown(family.id), :here)}
      >
        {say(:arrive)}
      </button>
    } else {
      <PresenceMenu family={family}/>
    }
  </li>
}

view PresenceMenu(family: Family) {
  live presence = family.sponsor.presence

  <menus.Menu
    class="presence is-{@presence.name}"
    aria-label="{say(describe(@presence))}: {family.name}"
  >
    view label() {
      {say(describe(@presence))} <Icon name={icons.chevron_down}/>
    }
    for choice in Presence.all {
      <menus.RadioItem
        checked={choice == @presence}
        on.click={state.mark(state.as_shown(family.id), choice)}
      >
        {say(describe(choice))}
      </menus.RadioItem>
    }
  </menus.Menu>
}
