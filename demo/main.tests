import system { FakeLog, FakeStdout }

test "the demo prints each case, and finds the match again" {
  var stdout = FakeStdout.new()
  with Console = edit stdout, Log = FakeLog.new() { main() }
  expect stdout.out.utf8_lossy() == """
    TOMMY HILFIGER SLIM FIT ÇİZGİLİ GÖMLEK XL
    tommy hilfiger slim fit çizgili gömlek XL
    Tommy Hilfiger Slim Fit Çizgili Gömlek XL
    LC Waikiki KIŞLIK İÇLİK tsh-2041-Blk
    LC Waikiki kışlık içlik tsh-2041-Blk
    LC Waikiki Kışlık İçlik tsh-2041-Blk
    NIKE'IN iPhone KILIFI
    nike'ın iPhone kılıfı
    Nike'ın iPhone Kılıfı
    KIRMIZI [İPEK] ELBİSE

    """
}
