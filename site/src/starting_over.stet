// Opens a scene, a link or a shelved park in place of this one. No carving is discarded unasked,
// and all of that rule is here.
import widgets/dialog
import ./keeping
import ./sharing
import ./visit
import ./world { Opening, World }

// Its fields are private, so only a yes to the question below can mark one as agreed.
pub type Proposal { opening: Opening, is_agreed: Bool = false }

// The carving that a question is about: this tab's, or also some that another tab has kept.
type Stake = here | here_or_elsewhere

// A proposal waits its turn among the visitor's requests, so it's judged after any stroke that came
// before it.
pub fn propose(opening: Opening) { visit.request(:open(Proposal { opening })) }

// Opens the park and returns true, or else asks. A yes comes back as another proposal.
pub fn grant(proposal: Proposal, edit world: World) -> Bool {
  if not proposal.is_agreed {
    if stake_in(world, keeping.is_carved_elsewhere()) is some(stake) {
      ask(proposal.opening, stake)
      return false
    }

    settle(proposal.opening)
  }

  carry_out(proposal, edit world)
  true
}

// app.stet claims that nothing else opens a park.
pub fn carry_out(proposal: Proposal, edit world: World) {
  proved require proposal.is_agreed or not world.hand.has_carved

  world.open(proposal.opening)
  if proposal.opening is :shelved(_, snapshot) { visit.go_on_from(snapshot) }
}

// This is none if there's nothing to lose.
fn stake_in(world: World, is_carved_elsewhere: Bool) -> Stake? {
  if is_carved_elsewhere { return :here_or_elsewhere }
  if world.hand.has_carved { :here } else { none }
}

// A link may be pasted into the address while another question is open, and takes its place.
action ask(opening: Opening, stake: Stake) {
  restart if running

  var is_agreed = await agrees_to_discard(opening, stake)

  // A yes about this tab's carving doesn't cover any that another has kept meanwhile.
  if is_agreed and stake == :here and keeping.is_carved_elsewhere() {
    is_agreed = await agrees_to_discard(opening, :here_or_elsewhere)
  }

  settle(opening)
  if is_agreed { visit.request(:open(Proposal { opening, is_agreed })) }
}

fn agrees_to_discard(opening: Opening, stake: Stake) -> Bool {
  place = match stake {
    :here => "here"
    :here_or_elsewhere => "here, or in the park that another tab has kept,"
  }

  await dialog.confirm(
    "Start over with {title_of(opening)}?",
    detail: "All that you've carved or named {place} will be lost, and Undo can't bring it back.",
    accept: "Discard my carving",
    decline: "Keep carving",
    is_destructive: true,
  )
}

fn title_of(opening: Opening) -> Text {
  match opening {
    :scene(scene) => scene.title
    :link(_) => "the shared park"
    :shelved(title, _) => "“{title}”"
  }
}

// Once there's nothing more to ask about a link, it leaves the address, whatever the answer was.
fn settle(opening: Opening) {
  if opening is :link(_) { sharing.forget_link() }
}
