# The papers for one export shipment from Singapore.
desks sales hazmat customs carrier final night

field cargo general chilled hazardous
field mode sea air
field destination AU CN US
field weight
field consignee

step booking at sales
  uses consignee

step invoice at sales
  after booking
  uses consignee destination
  takes 2

step dg_declaration at hazmat
  after booking
  when cargo is hazardous
  uses weight
  takes 4

step dg_approval at carrier
  needs dg_declaration
  uses mode
  takes 2

step health_cert at customs
  after booking
  when cargo is chilled
  takes 5

step origin_cert at customs
  after invoice
  when destination is not US
  takes 3

step export_permit at customs
  after invoice health_cert
  uses weight
  takes 6

step release at final
  after dg_approval origin_cert export_permit
