// The review that's under way, and all that she can do to it.
import json { Json }
import storage
import widgets/dialog
import ./announcer
import ./briefs { Brief, left_out_sentence, spelled_out }
import ./choices { Setting }
import ./corrections { doubt_targets, line_targets }
import ./doubts { Doubt, find_doubts }
import ./forms
import ./invoice { Invoice }
import ./left_out { left_out_lines }
import ./offers { Offer, effect_sentence }
import ./phrases { as_sentence, lines_in_brief, lines_named, listed, paragraph, single_spaced }
import ./queue { choice_verdict, next_after, split_verdict, step_from, subject_of, with_standing }
import ./requests { figures_sentence, outcome_sentences }
import ./review { Change, Review, Verdict, can_make, is_one_step, only_breaks_a_line }
import ./spaced_totals { spaced_totals }
import ./split_gaps { first_movable }
import ./split_wording { split_preview, split_sentences }
import ./summary {
  all_match, chosen_sentence, closing_sentences, is_all_clear, spaced_total_sentence, sum_sentence,
  warning_sentences,
}
import ./sums { matches_to_the_cent }

data Saved { review: Review? = none }
Saved is Json

live saved = storage.slot("review", Saved {}, on.outside_change: hear_other_tab())

// The id of the doubt that she has moved to.
var chosen: Text? = none

pub live review = @saved.value.review
pub live verdicts = @review?.verdicts else []
pub live changed_lines = @review?.changed_lines() else Set()
pub live invoice = Invoice(@review?.text() else "", @review?.choices() else Map())
pub live sums = @invoice.reported_sums()
pub live left_out = left_out_lines(@invoice)

pub live warnings =
  warning_sentences(@sums, @invoice.choices.keys(), @left_out, spaced_totals(@invoice))

live doubts = find_doubts(@invoice)
pub live open = with_standing(:open, @doubts, @verdicts)
pub live kept = with_standing(:kept, @doubts, @verdicts)
pub live asked = with_standing(:asked, @doubts, @verdicts)
pub live current: Doubt? = @doubts.first_where(doubt => doubt.id() == @chosen) else @open.first()
pub live brief = @current.map(doubt => Brief(doubt, @invoice))

// It doesn't start with its number, which would run into a figure that was said just before it.
fn doubts_left() -> Text {
  if @open.is_empty() { return "No doubts left." }
  "That leaves {@open.size.with_noun("doubt", "doubts")}."
}

pub fn closing() -> List<Text> {
  claim every sum in @invoice.reported_sums() {
    matches_to_the_cent(sum) or result.has(sum_sentence(sum))
  }

  claim (any sentence in result { is_all_clear(sentence) }) == all_match(@invoice.reported_sums())

  // She's never told that the sums match, with no more said, while money has been left out.
  claim if not @invoice.reported_sums().is_empty() {
    if left_out_sentence(left_out_lines(@invoice)) is some(sentence) { result.has(sentence) }
  }

  claim every row in spaced_totals(@invoice) {
    @invoice.reported_sums().is_empty() or result.has(spaced_total_sentence(row))
  }

  // Nor is she told so without hearing that her choices are in them.
  claim @invoice.choices.is_empty() or result.has(chosen_sentence(@invoice.choices.keys()))

  fixes = @verdicts.count(verdict => verdict is :fix(_) | :split(_))
  closing_sentences(fixes, @kept.size, @asked.size, @sums, @invoice.rows) + @warnings
}

pub fn whole_brief() -> Text {
  claim if @current is some(doubt) { result == Brief(doubt, @invoice).spoken() }
  claim if @current is none {
    every sentence in closing() { result.contains(sentence) }
  }

  @brief?.spoken() else paragraph(closing())
}

// A key that did nothing at all would leave her wondering whether it was heard.
fn say_none_left() { announcer.say(doubts_left()) }

task resume {
  if @review is not none {
    announcer.report("Carrying on from before. {doubts_left()}", whole_brief())
  }
}

// A tab that was frozen may have missed what another has saved. Then what she did here was about a
// review that's gone, so it's dropped, and this tab catches up.
fn write(was: Review?, now: Review?) -> Bool {
  is_saved = @saved.change(it => {
    if it.review != was { return false }
    it.review = now
    true
  })

  if not is_saved { hear_other_tab() }
  is_saved
}

fn save(was: Review?, now: Review) -> Bool {
  proved require is_one_step(was, now)

  write(was, copy now)
}

pub fn start(text: Str) {
  if not save(none, Review(text)) { return }
  @chosen = none
  lines = @invoice.lines.size.with_noun("line", "lines")
  found = if @open.is_empty() { "no doubts" } else { @open.size.with_noun("doubt", "doubts") }
  announcer.report("Read {lines}, and found {found}.", whole_brief())
}

fn lapse_news(lines: [Int]) -> Text {
  if lines.is_empty() { return "" }
  " Your choice for {lines_named(lines)} has lapsed, since the figure is gone."
}

fn decide(verdict: Verdict, news: Str) {
  proved require if verdict is :split(split) { only_breaks_a_line(split.gap) }

  was = copy @review else return
  if not can_make(was.text(), verdict.changes()) { panic("a fix has to find its own text") }

  settled = copy @current
  were_set = @invoice.choices.keys()
  var decided = copy was
  decided.decide(verdict)
  if not save(was, decided) { return }
  gap: Change? = if verdict is :split(split) { split.gap } else { none }
  @chosen = if settled is some(doubt) { next_after(doubt, @open, gap: gap)?.id() } else { none }
  lapsed = were_set.filter(line => verdict is :fix(_) and not @invoice.choices.has(line))
  announcer.report("{news}{lapse_news(lapsed)} {doubts_left()}", whole_brief())
}

fn fix_news(changes: [Change]) -> Text {
  place = lines_named(changes.map(change => change.line))
  texts = changes.reversed().group_by(change => single_spaced(change.to)).keys()
  as_sentence("Fixed {place}: {listed(texts)}")
}

// `number` counts from 1, as the announcement does.
pub fn take_repair(number: Int) {
  offers = @brief?.offers else return say_none_left()
  offer = offers.get(number - 1) else return announcer.say("There's no repair {number}.")
  if not offer.settings.is_empty() { return count_as_chosen(offer.settings) }
  decide(:fix(offer.changes), fix_news(offer.changes))
}

// She may not have waited to hear what her own correction does, so its news has that too.
pub fn fix_as_typed(offer: Offer) {
  forms.close()
  news = [fix_news(offer.changes)] + offer.effects.map(effect_sentence)
  decide(:fix(offer.changes), news.join(" "))
}

pub fn type_correction() {
  claim never uses write

  doubt = @current else return say_none_left()
  forms.open(:correction("Type a correction", doubt_targets(doubt), 0))
}

// A form opens on the line that's in doubt.
fn current_line() -> Int { @current?.word().line else 1 }

pub fn edit_line() {
  claim never uses write

  forms.open(:correction("Edit a line", line_targets(@invoice), current_line() - 1))
}

pub fn count_line() {
  claim never uses write

  line = current_line()
  forms.open(:count(line))
  forms.tell(figures_sentence(line, @invoice))
}

// She may not have waited to hear what her choice does, so its news has that too.
pub fn count_as_chosen(settings: [Setting]) {
  forms.close()
  is_return = settings.all(setting => setting.choice is none)
  opening = if is_return { "Back to the page's reading." } else { "Set as you chose." }
  decide(
    choice_verdict(settings, @invoice, @verdicts),
    "{opening} {outcome_sentences(settings, @invoice).join(" ")}",
  )
}

pub fn split_line() {
  claim never uses write

  line = current_line()
  forms.open(:split(line))
  forms.tell(split_preview(first_movable, line, @invoice))
}

// She may not have waited to hear what her split does, so its news has that too.
pub fn split_at(gap: Change) {
  proved require only_breaks_a_line(gap)

  forms.close()
  decide(
    split_verdict(gap, @invoice, @verdicts),
    "Split in two. {split_sentences(gap, @invoice).join(" ")}",
  )
}

pub fn keep() {
  doubt = @current else return say_none_left()
  decide(:keep(doubt.id()), "Kept as it is.")
}

pub fn ask() {
  doubt = @current else return say_none_left()
  decide(:ask(doubt.id()), "Saved for a colleague.")
}

pub fn repeat() {
  claim never uses write

  announcer.say(whole_brief())
}

pub fn spell_out() {
  claim never uses write

  announcer.say(spelled_out(@current else return say_none_left()))
}

// Says where the current doubt is in the queue, as in "Doubt 2 of 5".
pub live position = match @current.map(doubt => @open.find(doubt)) {
  some(some(at)) => "Doubt {at + 1} of {@open.size}"
  else => "A second look"
}

pub fn step(steps: Int) {
  claim never uses write

  @chosen = step_from(@current else return say_none_left(), steps, @open)?.id()
  announcer.report(if @current is none { doubts_left() } else { "{@position}." }, whole_brief())
}

// Goes back to a doubt that she has kept or saved, as when a colleague has answered.
pub fn reopen(doubt: Doubt) {
  claim never uses write

  @chosen = doubt.id()
  announcer.report("{@position}.", whole_brief())
}

pub fn undo() {
  was = copy @review else return
  var undone = copy was
  verdict = undone.undo() else return announcer.notify("There's nothing to undo.", kind: :info)
  if not save(was, undone) { return }
  @chosen = subject_of(verdict, @doubts, @open)?.id()
  what = match verdict {
    :fix(changes) => "the fix on {lines_named(changes.map(change => change.line))}"
    :keep(_) => "keeping a doubt"
    :ask(_) => "saving a question"
    :count(choice) => "the choice for {lines_in_brief(choice.settings.map(it => it.line))}"
    :split(split) => "the split of line {split.gap.line}"
  }

  announcer.report("Undid {what}. {doubts_left()}", whole_brief())
}

// The doubt in front of her may no longer be the one that she heard, so it's announced again.
fn hear_other_tab() {
  claim never uses write

  forms.close()
  @chosen = none
  if @review is none { return announcer.hush() }
  announcer.report("Another tab changed this review. {doubts_left()}", whole_brief())
}

pub fn forget(asked_about: Review?) {
  if not write(asked_about, none) { return }
  announcer.hush()
  Window.focus("scanned")
}

pub action start_over() {
  skip if running

  asked_about = copy @review
  is_sure = await dialog.confirm(
    "Forget this invoice?",
    detail: "Its text, your verdicts and your questions will be erased from this browser.",
    accept: "Forget it",
    is_destructive: true,
  )
  if is_sure { forget(asked_about) }
}
