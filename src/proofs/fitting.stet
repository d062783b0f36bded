// Why fitting a gearbox stops no shaft.
part of fitting

// The new links lead to a shaft that turns, so none of them is jammed.
proof fn fitting_keeps_speeds(
  proposed: Proposal,
  plan: Design,
  fitted: Design,
  old_train: Train,
  new_train: Train,
  before: List<State>,
  after: List<State>,
) {
  require is_added(proposed, plan, fitted), fitted.makes_sense()
  require plan.is_numbered_as(old_train), fitted.is_numbered_as(new_train)
  require analysis.describes(before, old_train), analysis.describes(after, new_train)
  require fitted.shafts.find(proposed.wish.to_shaft) is some(at) and after[at] is :turning(_)
  claim every shaft, state in before {
    if state is :turning(speed) { after[shaft] is :turning(now) and now.is_same(speed) }
  }

  spec count = proposed.gearbox.stages.size
  spec links = plan.links.size
  spec wheels = plan.wheels.size
  design.numbering_keeps_old_parts(plan, fitted, old_train, new_train)
  design.numbering_finds_ends(fitted, new_train, links, wheels, wheels + 1)
  if count > 1 {
    prove has_stage(proposed, plan, fitted, 1)
    design.numbering_finds_ends(fitted, new_train, links + 1, wheels + 2, wheels + 3)
  }

  if count > 2 {
    prove has_stage(proposed, plan, fitted, 2)
    design.numbering_finds_ends(fitted, new_train, links + 2, wheels + 4, wheels + 5)
  }

  analysis.new_links_keep_speeds(old_train, new_train, before, after)
}
