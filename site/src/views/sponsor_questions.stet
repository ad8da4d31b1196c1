// What a sponsor's form asks before it saves. rules/submission.stet decides which question is due.
import messages
import ../rules/namesakes { Namesake }
import ../rules/sponsors { Sponsor }
import ../rules/submission { Renaming }
import ./reader

table Say                | text: Literal? {
  renamed(name: Text)    | `{name} has already been thanked. Is the new name a correction, or someone else who's still to be thanked?`
  correction             | `It's a correction`
  namesake(name: Text)   | `{name} is already on the list, and should only be thanked once.`
  waiting                | `Not thanked yet.`
  thanked                | `Already thanked.`
  unannounced            | `Already thanked, so the new gift won't be announced.`
  same_family            | `Add the gift to them`
  other_family           | `It's someone else`
  gives_away(text: Text) | `“{text}” would be read aloud, and has this donor's name in it.`
  save_anyway            | `That isn't about them. Save`
}

Say is translated

pub view AskAboutRenaming(thanked: Sponsor, on.answer: Renaming) {
  <WarningBox>
    <p>{say(:renamed(reader.name(thanked)))}</p>
    <button type="button" on.click={on.answer(:correction)}>{say(:correction)}</button>
    <button type="button" on.click={on.answer(:someone_else)}>{say(:other_family)}</button>
  </WarningBox>
}

pub view AskAboutNamesakes(found: [Namesake], can_join: Bool, on.join: Namesake, on.insist) {
  <WarningBox>
    <p>{say(:namesake(reader.name(found[0].seen.sponsor)))}</p>
    <ul class="namesakes">
      for other in found key other.seen.id {
        <NamesakeRow other={other} can_join={can_join} on.join={on.join(other)}/>
      }
    </ul>
    <button type="button" on.click={on.insist()}>{say(:other_family)}</button>
  </WarningBox>
}

pub view AskAboutGiveaways(texts: [Text], on.insist) {
  <WarningBox>
    for text in texts { <p>{say(:gives_away(text))}</p> }
    <button type="button" on.click={on.insist()}>{say(:save_anyway)}</button>
  </WarningBox>
}

view WarningBox(children: view()) {
  // On a phone, she might otherwise see only the first of the answers.
  task bring_into_view { Window.scroll_to("question") }

  <div id="question" class="alert warning question" role="alert">children()</div>
}

view NamesakeRow(other: Namesake, can_join: Bool, on.join) {
  <li>
    <div>
      <strong class="name" translate="no">{reader.name(other.seen.sponsor)}</strong>
      <span>{reader.gifts(other.seen.sponsor)}</span>
      <small>
        {say(
          if not other.is_thanked { :waiting } else if can_join { :unannounced } else { :thanked }
        )}
      </small>
    </div>
    if can_join {
      <button type="button" on.click={on.join()}>{say(:same_family)}</button>
    }
  </li>
}
