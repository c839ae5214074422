// Puts a clash into words: the two figures at odds, and where they come from.
import ./rules/clashes { Clash, Source }
import ./rules/outline { Branch }
import ./words { listed, questions, switch_name }

pub fn clash_title(clash: Clash) -> Text {
  if clash.is_of_the_paper() { "The whole paper" } else { clash.branch.name }
}

pub fn clash_detail(clash: Clash) -> Text {
  sources = clash.sources()
  Figures { need, room, span, most_allows, paper_has, bound_span } = figures_of(clash, sources)
  origin = "That comes from {listed(sources_text(sources, bound_span))}."

  match clash.conflict {
    :least_over_room => {
      least = clash.need / clash.paper.versions
      takes = "Its least of {least} in each version takes {questions(need)}"
      if sources[0].branch.id == clash.branch.id {
        "{takes}, where it has {room} in the bank."
      } else {
        "{takes}, where its topics have room for {room}. {origin}"
      }
    }
    :turn_over_room => "{switch_name} takes 1 question, where {lack_of(clash.branch)}."
    :need_over_most => "Its topics need {need} {span}, where {most_allows}. {origin}"
    :need_over_length => "Its subjects need {need} {span}, where {paper_has}. {origin}"
    :length_over_room =>
      "Its subjects have room for {room} of its {questions(need)} {span}. {origin}"
  }
}

// A clash's figures are for each version, or else for all of them together, and these are the parts
// of its sentence that differ.
data Figures {
  need: Size,
  room: Size,
  span: Text,
  // The room, as a branch's most gives it, and as the paper's length does.
  most_allows: Text,
  paper_has: Text,
  // A least or a most is always for each version, and says so if the other figures aren't.
  bound_span: Text,
}

// Turns needn't come to a whole number for each version, and nor need a bank that the versions
// divide between them.
fn figures_of(clash: Clash, sources: [Source]) -> Figures {
  divides_evenly = clash.paper.versions == 1 or sources.all(source => match source.limit {
    :least | :most => true
    :bank => clash.paper.reuses_questions
    :turn => false
  })

  if divides_evenly { for_each_version(clash) } else { for_all_versions(clash) }
}

fn for_each_version(clash: Clash) -> Figures {
  (need, room) = (clash.need / clash.paper.versions, clash.room / clash.paper.versions)
  Figures {
    need,
    room,
    span: "in each version",
    most_allows: "its most is {room}",
    paper_has: "the paper has {room}",
    bound_span: "",
  }
}

fn for_all_versions(clash: Clash) -> Figures {
  (paper, room) = (clash.paper, clash.room)
  Figures {
    need: clash.need,
    room,
    span: "in all the versions together",
    most_allows: "its most of {room / paper.versions} in each version allows {room}",
    paper_has: "{paper.versions} versions of {paper.length} have {room}",
    bound_span: " in each version",
  }
}

// Why a topic has no room for its turn.
fn lack_of(topic: Branch) -> Text {
  match (topic.stock.total() == 0, topic.guarantee.most == 0) {
    (true, true) => "it has 0 in the bank and its most is 0"
    (true, false) => "it has 0 in the bank"
    (false, _) => "its most is 0"
  }
}

// The turns come last, and are listed as one.
fn sources_text(sources: [Source], bound_span: Str) -> List<Text> {
  var texts = List<Text>(), owed_turns = List<Text>()
  for source in sources {
    (name, bound) = (source.branch.name, source.places / source.paper.versions)
    match source.limit {
      :bank => texts.push("{name} ({source.branch.total_stock().total()} in the bank)")
      :most => texts.push("{name} (at most {bound}{bound_span})")
      :least => texts.push("{name} (at least {bound}{bound_span})")
      :turn => owed_turns.push(name)
    }
  }

  if owed_turns.is_empty() { return texts }
  each_or_one = if owed_turns.size == 1 { "1" } else { "1 each" }
  texts + ["{switch_name} ({each_or_one} for {listed(owed_turns)})"]
}
