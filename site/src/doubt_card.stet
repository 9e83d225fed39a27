// One doubt, with its repairs and the other verdicts that she can give.
import ./briefs { Brief }
import ./doubts { Doubt }
import ./keys { KeyHint, ShortcutButton, aria_keys, is_deliberate, numbered_repairs }
import ./offers { Offer, effect_sentence }
import ./session
import ./spelling { differing_positions }
import ./tiles { Tiles }

pub view DoubtCard(doubt: Doubt, brief: Brief) {
  <section class="panel doubt" aria-labelledby="doubt-title">
    <p class="kicker">{session.position}</p>
    <h2 id="doubt-title">{brief.title}</h2>
    <p class="context">{brief.context}</p>
    <Picture doubt={doubt} offers={brief.offers}/>
    <div class="findings">
      for at, finding in brief.findings key at { <p>{finding}</p> }
    </div>
    <h3>{brief.contest}</h3>
    if not brief.offers.is_empty() {
      <ol class="offers">
        for at, offer in brief.offers key at { <OfferRow number={at + 1} offer={offer}/> }
      </ol>
    }
    <div class="verdicts" role="group" aria-label="Other verdicts">
      <ShortcutButton shortcut={:keep}>"Keep as it is"</ShortcutButton>
      <ShortcutButton shortcut={:ask}>"Ask a colleague"</ShortcutButton>
      <ShortcutButton shortcut={:retype}>"Type a correction"</ShortcutButton>
    </div>
    <div class="listening" role="group" aria-label="Listen and move">
      <ShortcutButton class="ghost" shortcut={:repeat}>"Repeat"</ShortcutButton>
      <ShortcutButton class="ghost" shortcut={:spell}>"Spell"</ShortcutButton>
      if session.open.any(other => other != doubt) {
        <ShortcutButton class="ghost end" shortcut={:previous}>"Previous"</ShortcutButton>
        <ShortcutButton class="ghost" shortcut={:next}>"Next"</ShortcutButton>
      }
    </div>
  </section>
}

view OfferRow(number: Int, offer: Offer) {
  has_key = number <= numbered_repairs

  <li>
    <button
      class="offer"
      aria-describedby="offer-{number}"
      aria-keyshortcuts={if has_key { some(aria_keys("{number}")) } else { none }}
      on.click={if is_deliberate(event) { session.take_repair(number) }}
    >
      {offer.label}
      if has_key { <KeyHint letter="{number}"/> }
    </button>
    <div id="offer-{number}" class="offer-details">
      <p>"{offer.how} "</p>
      for at, effect in offer.effects key at {
        <p class="effect impact-{effect.impact.name}">"{effect_sentence(effect)} "</p>
      }
    </div>
  </li>
}

// The positions in a word that any of the repairs would change.
fn suspects_in(text: Str, offers: [Offer]) -> List<Int> {
  changes = offers.flat_map(offer => offer.changes).filter(change => change.from == text)
  changes.flat_map(change => differing_positions(text, change.to) else [])
}

view Picture(doubt: Doubt, offers: [Offer]) {
  match doubt {
    :mixed(_) => <Tiles text={doubt.word().text} suspects={suspects_in(doubt.word().text, offers)}/>
    :reference(spellings) => for spelling in spellings {
      <Tiles text={spelling.text} suspects={suspects_in(spelling.text, offers)}/>
    }
    :sum(sum) => <ul class="figures" aria-label="The figures">
      for figure in sum.figures() key figure.word.at {
        <li class.stated={figure == sum.total}>
          <span>"{figure.name}" <small>", line {figure.word.line}: "</small></span>
          <b>"{if figure.is_negative { "−" } else { "" }}{figure.word.text}"</b>
        </li>
      }
    </ul>
  }
}
