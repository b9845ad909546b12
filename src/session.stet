// What a session knows once it has a listing, and how each request changes that. Nothing here waits
// or touches the network.
import shlex
import ./clocks
import ./clues { Relation, usual_tolerance }
import ./commands { Answer, Request }
import ./evidence { Evidence }
import ./files { Folder }
import ./listing { Listing }
import ./naming { Pause, Plan, Prefix, is_chronological }
import ./questions { Question, Search, Survey }
import ./refusal { Refusal }
import ./renames { overwrites_nothing, planned }
import ./replies { has_lines }

const max_clues = 1000
const max_questions_shown = 3

pub type Session {
  evidence: Evidence,
  skipped: Set<Size> = Set(),

  // The names that were last previewed. While there are any, the session is in naming mode. A
  // change to the clues ends it, so that stale names can't be confirmed.
  plan: Frozen<Plan>? = none,
}
  // Names that can be confirmed follow the clues as they are now.
  claim if @plan is some(plan) {
    is_chronological(@evidence, plan.value.slots.map(slot => slot.picture))
  }
  // They overwrite nothing, so CONFIRM has nothing left to check.
  claim if @plan is some(plan) {
    overwrites_nothing(@evidence.listing.value, planned(@evidence.listing.value, plan.value))
  }

pub fn Session.new(take listed: Listing) -> Session { Session { evidence: Evidence(listed) } }

fn Session.listing(self) -> read Listing { @evidence.listing.value }

pub fn Session.file_count(self) -> Int { @listing().file_count() }

// How many bytes INTO's folder takes up in each line of the rename list and its reverse.
pub fn Session.folder_size(self) -> Int {
  if @plan?.folder is some(folder) { shlex.quote(folder).size } else { 0 }
}

fn Session.survey(self) -> Survey { questions.survey(@evidence, @skipped) }

// What's in doubt, and the next question.
fn Session.prompt(self) -> List<Text> { replies.survey(@evidence, @survey(), 1) }

fn Session.progress(self) -> List<Text> { clocks.describe(@evidence) + @prompt() }

// The reply to the listing.
pub fn Session.introduce(self) -> Text {
  lines = replies.cameras(@listing()) + listing.describe("note", @listing().notes)
  replies.ok(lines + @prompt(), replies.totals(@listing()))
}

// Returns the reply.
pub fn Session.run(edit self, request: Request) -> Text fails Refusal {
  spec had = old @evidence.clues
  claim if fails { identical(self, old self) }
  claim identical(@evidence.listing, old @evidence.listing)

  // FORGET takes back just the numbered clue. No other request loses one, or adds more than hers.
  claim if request is :forget(number) { succeeds == had.any(clue => clue.number == number) }
  claim if succeeds {
    match request {
      :forget(number) => @evidence.clues == had.filter(clue => clue.number != number)
      :clue(first, relation, other) => @evidence.clues.last() is some(clue)
        and @evidence.clues == had + [clue]
        and clue.first == @listing().find(first)
        and clue.relation == relation
        and clue.other == @listing().find(other)
      :answer(:same | :same_as(_) | :near(_) | :before | :after) =>
        @evidence.clues.last() is some(clue) and @evidence.clues == had + [clue]
      else => @evidence.clues == had
    }
  }

  // The session holds the names and the folder that NAME last showed, until the clues change.
  claim if succeeds {
    match request {
      :name(_, _, folder) => @plan is some(plan)
        and plan.value.folder == folder
        and has_lines(
          result,
          replies.destination(plan.value)
            + replies.outline(@listing(), plan.value)
            + [replies.doubt(@survey())],
        )
      else => if @evidence.clues == had { identical(@plan, old @plan) } else { @plan is none }
    }
  }

  // PREVIEW shows those names, and CONFIRM gives them whenever there are any.
  claim if succeeds and request is :preview(part) {
    @plan is some(plan)
      and has_lines(
        result,
        replies.destination(plan.value) + replies.preview(@listing(), plan.value, part),
      )
  }

  claim if request is :confirm { succeeds == (old @plan is not none) }
  claim if succeeds and request is :confirm {
    @plan is some(plan)
      and has_lines(result, replies.rename_lists(renames.forward(@listing(), plan.value)))
  }

  // The clocks that are shown are those of the clues as they are now.
  claim if succeeds and request is :clocks { has_lines(result, clocks.describe(@evidence)) }
  claim if succeeds and @evidence.clues != had {
    has_lines(result, clocks.describe(@evidence) + @prompt())
  }

  // FIND shows the matches by the clues as they are now, and changes nothing.
  claim if succeeds and request is :find(name) {
    identical(self, old self)
      and has_lines(result, replies.where_to_look(@evidence, @listing().find(name)))
  }

  match request {
    :clue(first, relation, other) =>
      @add_clue(@listing().find(first), relation, @listing().find(other))
    :answer(answer) => @answer(answer)
    :ask => replies.ok(
      replies.survey(@evidence, @survey(), max_questions_shown),
      "give a clue, or use NAME",
    )
    :find(name) => @find(@listing().find(name))
    :forget(number) => @forget(number)
    :clues => replies.ok(
      @evidence.clues.map(clue => replies.clue(@listing(), clue)),
      @evidence.clues.size.with_noun("clue", "clues"),
    )
    :clocks => replies.ok(clocks.describe(@evidence), "each range is certain if the clues are true")
    :name(prefix, pause, folder) => @name(prefix, pause, folder)
    :preview(part) => @preview(part)
    :confirm => @confirm()
  }
}

fn Session.add_clue(edit self, first: Size, relation: Relation, other: Size) -> Text fails Refusal {
  if first == other {
    fail Refusal { code: :picture, message: "those are the same picture" }
  }

  if @evidence.clues.size >= max_clues {
    fail Refusal { code: :limit, message: "a session has at most {max_clues.with_commas()} clues" }
  }

  clue = @evidence.add(first, relation, other) catch conflict {
    fail replies.conflict(@listing(), conflict)
  }

  @plan = none
  replies.ok(@progress(), "clue {clue.number} accepted")
}

fn Session.answer(edit self, answer: Answer) -> Text fails Refusal {
  found = @survey()
  if found.questions.first() is some(asked) { return @answer_order(asked, answer) }
  if found.searches.first() is some(asked) { return @answer_search(asked, answer) }
  fail Refusal { code: :state, message: "there's no question to answer" }
}

fn Session.answer_order(edit self, asked: Question, answer: Answer) -> Text fails Refusal {
  match answer {
    :same => @add_clue(asked.first, :same(usual_tolerance), asked.other)
    :near(tolerance) => @add_clue(asked.first, :near(tolerance), asked.other)
    :before => @add_clue(asked.first, :before, asked.other)
    :after => @add_clue(asked.other, :before, asked.first)
    :skip => @skip([asked.first, asked.other])
    :same_as(_) => fail Refusal {
      code: :state,
      message: "the question isn't a search; give both pictures, or none",
    }
  }
}

fn Session.answer_search(edit self, asked: Search, answer: Answer) -> Text fails Refusal {
  match answer {
    :same_as(name) => @add_clue(asked.picture, :same(usual_tolerance), @listing().find(name))
    :skip => @skip(asked.scene(@listing()))
    :same | :near(_) | :before | :after => fail Refusal {
      code: :state,
      message: "the question is a search; use SAME PICTURE or SKIP",
    }
  }
}

fn Session.skip(edit self, pictures: [Size]) -> Text {
  @skipped.extend(pictures)
  replies.ok(@prompt(), "skipped")
}

fn Session.find(self, picture: Size) -> Text {
  lines = replies.where_to_look(@evidence, picture)
  replies.ok(lines, "no match is left out if the clues are true")
}

fn Session.forget(edit self, number: Int) -> Text fails Refusal {
  if not @evidence.forget(number) {
    fail Refusal { code: :clue, message: "there's no clue {number}" }
  }

  @plan = none
  replies.ok(@progress(), "clue {number} forgotten")
}

fn Session.name(edit self, prefix: Prefix, pause: Pause, folder: Folder?) -> Text fails Refusal {
  plan = Plan(@evidence, prefix, pause, folder)
  lines = replies.destination(plan) + replies.outline(@listing(), plan) + [replies.doubt(@survey())]
  reply = replies.ok(lines, "{replies.plan_totals(plan)}; PREVIEW shows them all, CONFIRM accepts")
  @plan = Frozen.of(plan)
  reply
}

fn Session.previewed(self) -> read Plan fails Refusal {
  if @plan is some(plan) { return plan.value }
  fail Refusal { code: :state, message: "use NAME first, and again after any change to the clues" }
}

fn Session.preview(self, part: Int?) -> Text fails Refusal {
  plan = @previewed()
  if part is some(number) and not 1 <= number <= plan.part_count() {
    fail Refusal { code: :usage, message: "there's no part {number}" }
  }

  lines = replies.destination(plan) + replies.preview(@listing(), plan, part)
  replies.ok(lines, replies.plan_totals(plan))
}

// The session carries on, so a client that lost the lists can ask again.
fn Session.confirm(self) -> Text fails Refusal {
  forward = renames.forward(@listing(), @previewed())
  replies.ok(replies.rename_lists(forward), "{forward.size.with_noun("file", "files")} to rename")
}
