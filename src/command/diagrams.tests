// The diagrams that the command's tests run, most with a booking, which is a script's first line.
// Tests that need a larger one use examples/export.diagram, from src/samples.tests.

// One paper, and a release that takes long enough to be handed over.
pub const pair_diagram = """
  desks sales final night
  field weight
  step invoice at sales
    uses weight
  step release at final
    after invoice
    takes 3
  """

// A paper that takes a while and one that may be skipped meet at the release. night is spare.
pub const small_diagram = """
  desks sales hazmat final night
  field cargo general hazardous
  field weight
  step invoice at sales
    uses weight
    takes 3
  step dg at hazmat
    when cargo is hazardous
  step release at final
    after invoice dg
  """

pub const small_booking = "shipment cargo=general weight=9\n"

// The same shape, with fields for each paper. Some tests rewrite lines 6 and 7.
pub const depot_diagram = """
  desks sales hazmat final night
  field cargo general chilled hazardous
  field weight
  field consignee
  step declaration at hazmat
    when cargo is hazardous
    uses weight
    takes 2
  step invoice at sales
    uses consignee
  step release at final
    after declaration invoice

  """

pub const depot_booking = "shipment cargo=general weight=900 consignee=Tan\n"

// Three steps in a row. The middle one may be skipped.
pub const chain_diagram = """
  desks sales hazmat final
  field cargo general hazardous
  field weight
  step booking at sales
  step declaration at hazmat
    after booking
    when cargo is hazardous
    uses weight
  step release at final
    after declaration

  """

pub const chain_booking = "shipment cargo=general weight=900\n"

// The timeline and the closing table of that shipment, when nothing goes wrong.
pub const chain_timeline = """
     0  sales   booking r1 is under way, until tick 1
     0  hazmat  declaration r1 waits [still coming: booking]
     0  final   release r1 waits [still coming: declaration]
     1  sales   booking r1 is finished
     2  hazmat  declaration r1 is skipped, since cargo is general
     3  final   release r1 is under way, until tick 4
     4  final   release r1 RELEASES the shipment [not needed: declaration r1 (cargo is general)]

  """

pub const chain_table = """

  Where each step stands:
    booking r1      sales   is finished
    declaration r1  hazmat  is skipped, since cargo is general
    release r1      final   RELEASES the shipment


  """

// Two branches part and meet again. declaration is slow, so a crash can catch it under way.
pub const forked_diagram = """
  desks sales hazmat final night
  field cargo general hazardous
  field weight
  step booking at sales
  step invoice at sales
    after booking
  step declaration at hazmat
    after booking
    when cargo is hazardous
    uses weight
    takes 4
  step release at final
    after invoice declaration
  """

pub const forked_booking = "shipment cargo=hazardous weight=900\n"

// approval `needs` a paper that may be skipped, and the invoice is slow.
pub const approval_diagram = """
  desks sales hazmat carrier final night
  field cargo general hazardous
  field mode sea air
  field consignee
  step invoice at sales
    uses consignee
    takes 5
  step declaration at hazmat
    when cargo is hazardous
    takes 2
  step approval at carrier
    needs declaration
    uses mode
  step release at final
    after invoice approval
  """

pub const approval_booking = "shipment cargo=general mode=sea consignee=Tan\n"

// In this diagram, no step's first `when`, field or branch is the reason for anything.
pub const two_reasons_diagram = """
  desks d
  field cargo general hazardous
  field mode sea air
  field weight
  field consignee
  step invoice at d
    uses consignee
  step dg at d
    when mode is sea
    when cargo is hazardous
  step approval at d
    needs invoice dg
  step packing at d
    uses weight
  step release at d
    after invoice approval packing
  """

// A chain of two defaults, with a paper for each field.
pub const parties_diagram = """
  desks sales final
  field consignee
  field notify
  field delivery
  default notify to consignee
  default delivery to notify
  step invoice at sales
    uses consignee
  step bill at sales
    uses notify
  step label at sales
    uses delivery
  step release at final
    after invoice bill label

  """

pub const parties_booking = "shipment consignee=Tan\n"

// A `when` tests a default, whose line stands in the middle of a step.
pub const ports_diagram = """
  desks customs final
  field destination AU US
  field discharge AU NZ US
  step filing at customs
  default discharge to destination
    when discharge is US
    takes 2
  step release at final
    after filing
    uses discharge

  """
