// Puts a toy or a link in place of what she has. Only one design is saved, and Undo doesn't outlast
// the tab, so her own work isn't replaced unasked.
import widgets/dialog
import ./design { Design, Toy, example }
import ./saving
import ./typing
import ./workshop

type Replacement = whole_design(Design) | selected_cam(Toy)

pub fn start_from(toy: Toy) {
  replacement: Replacement = if workshop.design.has_several() {
    :selected_cam(toy)
  } else {
    :whole_design(example(toy))
  }

  await ask_and_replace(replacement, "Start again from the {toy.name}?", "Start again")
}

pub fn open_from_link(shared: Design) {
  // A link would otherwise replace a damaged design before she'd been told of it.
  await ask_and_replace(
    :whole_design(shared),
    "Open the design from this link?",
    "Open it",
    must_ask: saving.is_unreadable,
  )
}

fn ask_and_replace(replacement: Replacement, question: Str, accept: Str, must_ask: Bool = false) {
  typing.finish_for_design()
  (hers, index, plan) = (copy workshop.design, workshop.selected, copy workshop.plan)
  (is_at_stake, what) = match replacement {
    :whole_design(other) => (
      hers != other and (must_ask or hers != example(plan.toy)),
      "the design that you've been working on",
    )
    :selected_cam(_) => (
      plan != plan.with_toy(plan.toy),
      "the figure, motion, roller and base radius of cam {index + 1}",
    )
  }

  if is_at_stake {
    detail = "It will replace {what}."
    if not await dialog.confirm(question, detail: detail, accept: accept, decline: "Keep mine") {
      return
    }
  }

  match replacement {
    :whole_design(other) => {
      workshop.change(it => it = other)
      workshop.select(0)
    }

    // Another tab may have changed the cams while she was being asked.
    :selected_cam(toy) => if workshop.selected == index and workshop.plan == plan {
      workshop.change_cam(it => it = it.with_toy(toy))
    }
  }
}
