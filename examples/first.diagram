desks sales hazmat final
field cargo general hazardous
field weight

step invoice at sales
  uses weight
  takes 3

step declaration at hazmat
  when cargo is hazardous

step release at final
  after invoice declaration
