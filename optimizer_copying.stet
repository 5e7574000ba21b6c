// The second pass, which copies helpers into their callers.
//
// It starts from the answer with copying off, and only replaces a group's part of that with one
// that keeps all the same objects off the heap. So a copy can't cost any object its place.

part of optimizer

fn Optimizer.copy_helpers(edit self, module: Module, groups: Components) {
  if not @helpers.are_worth_trying(module) { return }
  for allocations in @allocations { note_off_heap(edit @off_heap, allocations) }
  for index in 0..groups.count {
    group = groups.members(index)
    if group.any(id => @given_up.has(id)) { continue }
    var budget = Work(module, group, @limits.work)
    drafted = @draft(module, group, edit budget) catch TooComplex(_) { continue }
    if drafted.has_copies() { _ = @improve(module, group, drafted, edit budget) }
  }
}

fn Optimizer.draft(self, module: Module, group: [FunctionId], edit budget: Work) -> Drafts {
  var drafted = Drafts(), allowance = copy budget
  for id in group {
    drafted.set_plan(module, id, @helpers.plan(module, id, edit allowance), edit budget)
  }

  drafted
}

// Rewrites a group again. If that doesn't work out, it returns false and changes nothing.
fn Optimizer.improve(
  edit self,
  module: Module,
  group: [FunctionId],
  take drafted: Drafts,
  edit budget: Work,
) -> Bool {
  before = @examiner.checkpoint(group)
  var kept = drafted
  had_copies = kept.has_copies()
  rewritten = @rewrite_group(module, group, edit kept, edit budget) catch TooComplex(_) {
    @examiner.go_back_to(before)
    return false
  }

  if kept.has_copies() != had_copies
      or rewritten.any(each => puts_any_back(each.allocations, @off_heap)) {
    @examiner.go_back_to(before)
    return false
  }

  for each in rewritten { note_off_heap(edit @off_heap, each.allocations) }
  @record(module, rewritten)
  true
}

fn Optimizer.rank(self, drafted: Drafts, id: FunctionId, position: Position) -> Rank {
  if drafted.copy_at(id, position) is not none { return :copied }
  place = original_place(drafted.places(id), id, position)
  if @off_heap.has(place) { :established } else { :newcomer }
}

fn note_off_heap(edit off_heap: Set<Place>, allocations: [Allocation]) {
  for allocation in allocations {
    if allocation.storage != :heap and allocation.calls is none { off_heap.add(allocation.place) }
  }
}

// A copy has its original's place, so this also covers what a helper keeps off the heap by itself.
fn puts_any_back(allocations: [Allocation], off_heap: Set<Place>) -> Bool {
  allocations.any(allocation => allocation.storage == :heap and off_heap.has(allocation.place))
}
