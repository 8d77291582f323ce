// Suffixes after a full stop or a symbol, as a caller sees them.

import turkishcase { Case, Lexicon }
import ./support/calls { cases, title_text }

fn shop() -> Lexicon { Lexicon.new(["Calvin Klein", "Nike", "in"], ["Hermès"]) }

test "a suffix after a full stop or a symbol has no capital in title text" {
  expect title_text("U.S. Polo Assn.'in gömleği") == "U.S. Polo Assn.'in Gömleği"
  expect title_text("KOTON A.Ş.’NİN ÜRÜNÜ") == "Koton A.Ş.’nin Ürünü"
  expect title_text("100 ₺'lik çek") == "100 ₺'lik Çek"
  expect title_text("30°'de yıkanır") == "30°'de Yıkanır"
  expect title_text("Nike®'ın") == "Nike®'ın"
  expect title_text("Nike®\u{fe0f}'ın") == "Nike®\u{fe0f}'ın"
}

test "a suffix after a symbol is Turkish, even if it's listed" {
  expect cases("Calvin Klein®'in", shop())
    == "CALVIN KLEIN®'İN | calvin klein®'in | Calvin Klein®'in"
  expect cases("NIKE™'IN", shop()) == "NIKE™'IN | nike™'ın | Nike™'ın"
}

test "a long enough name is spared after a full stop and an apostrophe" {
  expect cases("Dr.'Hermès", shop()).starts_with("DR.'Hermès |")
}

test "a quote opens after any other character, and is misread after a full stop" {
  expect title_text("renk:'mavi' ('ipek') şal. 'yeni'") == "Renk:'Mavi' ('İpek') Şal. 'Yeni'"
  expect title_text("''bahar''") == "''Bahar''"
  expect title_text("şal.'yeni'") == "Şal.'yeni'"
}

test "a symbol doesn't join a suffix to a code" {
  expect cases("100₺'LİK 3.'LÜ", shop()) == "100₺'LİK 3.'LÜ | 100₺'lik 3.'LÜ | 100₺'lik 3.'LÜ"
}
