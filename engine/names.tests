test Naming.id_of {
  :current, "00000012.log.flushstore"   => FileId { kind: :log, number: 12 }
  :current, "00000003.pages.flushstore" => FileId { kind: :pages, number: 3 }
  :current, "00000005.move.flushstore"  => FileId { kind: :move, number: 5 }
  :current, "00000012.log"              => none
  :first_version, "00000012.log"        => FileId { kind: :log, number: 12 }
  :first_version, "00000003.pages"      => FileId { kind: :pages, number: 3 }
  :first_version, "00000005.move"       => none
  :first_version, "12.log"              => none
  :first_version, "00000012.txt"        => none
  :first_version, "lock"                => none
}
