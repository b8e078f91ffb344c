#!/bin/sh
# Compares every public declaration that names a Menu, a Run or a Line with the list below. A second
# way into bypass would have to be one of them, and misuse.sh can only try those that we foresaw.
#
# Before you add to the list, see that the new declaration can't give its caller a bypassed line
# without with_bypass. Give a function a claim that says so, as Menu.new and Run.new have. Never add
# a format, such as Json, or a record that can be read and holds one of the three.
set -e

found=$(mktemp)
trap 'rm -f "$found"' EXIT

for module in $(grep -l '^pub module' *.stet); do stet doc "$module" -v; done \
  | sed -e '/^[a-z_]* has: /d' -e '/^- Spec functions: /d' -e 's| *//.*||' -e 's/ weakens ".*/ weakens/' \
  | grep -wE 'Menu|Run|Line' > "$found"

diff - "$found" <<END
pub type Line = trigger_line.Line
pub type Run {
  pub readonly menu: Menu,
  pub readonly lines: List<Line>,
pub Run is Equal
pub fn Run.new(take menu: Menu) -> Run
pub fn Run.offer(edit self, line: Int, event: u64) -> Verdict fails Problem
pub fn Run.offer_batch(edit self, line: Int, events: [u64]) -> List<Kept> fails Problem
pub fn Run.schedule(edit self, prescales: [Prescale]) fails Problem
pub fn Run.next_block(edit self)
pub fn Run.offer_event(edit self, event: u64, fired: [Int]) -> Decision fails Problem
pub fn Run.offer_events(edit self, events: [Event]) -> List<Decision> fails Problem
pub fn Run.event_tally(self, block: Int) -> read EventTally?
pub type Menu {
pub Menu is Equal
pub fn Menu.new(take lines: List<MenuLine>, allows_bypass: Bool = false) -> Menu fails Problem
pub restricted fn Menu.with_bypass(self, names: [Text]) -> Menu fails Problem { weakens
pub fn Menu.line_number(self, name: Str) -> Size fails Problem
pub fn Run.record(self) -> Record
pub fn Run.replay(take menu: Menu, record: Record) -> Run fails Problem
pub fn Run.reopen(record: Record) -> Run fails Problem
pub fn Run.report(self, first: Int, last: Int) -> Report fails Problem
pub fn Run.overlap(self, line: Int, other: Int, first: Int, last: Int) -> Count fails Problem
pub fn Run.overlap_table(self, first: Int, last: Int) -> List<List<Count>> fails Problem
pub type Line {
pub Line is Equal
pub fn Line.tally(self, block: Int) -> read Tally?
END
