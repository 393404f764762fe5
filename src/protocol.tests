test kind_of {
  " \t"         => :blank
  [0xff]        => :not_text
  "STATUS"      => :check
  " list\tx"    => :check
  "Report 1"    => :check
  "FIND NEXT"   => :search
  "hear"        => :search
  "next"        => :command
  "ADD"         => :command
  " watch "     => :watch
  "WATCH now"   => :unknown
  "NXET"        => :unknown
  "LOGIN again" => :unknown
}

test "only a whole line may be a command, and any but a query or a blank one may" {
  expect may_hold_command("STATUS\n{each("NEXT", "NXET", "WATCH")}\n")
  expect not may_hold_command(each("", "NEXT", "STATUS\nFIND a\n \nNEXT"))
}

test "WATCH with anything after it is no command" { expect parse("WATCH now") fails :unknown }
