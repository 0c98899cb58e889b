// Records that older programs wrote, oldest first, for the tests that they still open.
import codec
import server/scenarios { write_file }

pub fn write_hex(path: Str, hex: Str) {
  write_file(path, codec.from_hex(hex) else panic("it's hex"))
}

// The program from before stamps wrote these: the office's profile after three visits, and Pisac's
// receipt for nothing.
pub const unstamped_profile =
  "434f5552494552310000001dffffffe283ee00df30e4ab03466f66666963656246636861736b61"
    + "4570697361637d1960deed9411a1fbca9a2b224ddccf35ea869265c93626600ae5d34a2faa2a"

pub const unstamped_receipt =
  "434f5552494552310000001effffffe182a828a55882610ab815466f6666696365457069736163"
    + "82777db3fc60608f35121510012c1e3450255338913dfaa52c6ca5ed9b026a6fc4788c54c7e1a3"

// The program that had one lead for all folders wrote these, at a visit that Pisac led.
pub fn write_records_with_one_lead() {
  write_hex(
    "office/.courier/station",
    "434f55524945523100000069ffffff9684ee00df30e4ab3afe01466f66666963656346636861736b6145"
      + "7069736163456c6172657382d9a040c36646636861736b61c02ee7457069736163c02ee7456c61726573"
      + "c02ee75820cfe4bfea5933c10892a0795d09e616cce5e3bf2c0758f29164341975ceb08b03c14c68f5e2"
      + "b77bdfc2032bc09829736261e47999f764da9486031da90f946162",
  )
  write_hex(
    "red/to-chaska/from-office/receipt",
    "434f5552494552310000001fffffffe082a828a55882610ab81546636861736b61466f66666963658277"
      + "7db3fc6060e46ff30340dcfa083be7023c13872d69b3dd45381b9ca25fcb3fc4c639d5c7e7434f555249"
      + "45523100000017ffffffe882d02520841fe084fa495d5ee3fc1fe88a8b44e43c45a9d8415408f865d4e0"
      + "52dcfdd7724656cf663f580bf282968db2089c9d3fddfab0",
  )
  write_hex(
    "red/to-pisac/from-office/receipt",
    "434f5552494552310000001effffffe182a828a55882610ab815457069736163466f666669636582777d"
      + "b3fc606042327a11819cc08019111c6d4392429b25e15c52a575fa11d15fa77bed5f2091434f55524945"
      + "523100000017ffffffe882d02520841f20a16148791eea611f6fbe2ec3a1cec262520d022bfda0c8bdfb"
      + "888c1a2a253c44260ee262d433aa3203e4b8b41fbbf407",
  )
  write_hex(
    "red/to-lares/from-office/receipt",
    "434f5552494552310000001effffffe182a828a55882610ab815456c61726573466f666669636582777d"
      + "b3fc6060fb9bfd7b3282af293b600547fd127397e4d9231a2c02303ebea8ee3045db0639434f55524945"
      + "523100000017ffffffe882d02520841f256a515db5246d1a1f289363ea8d154ce440830c7f7b58690c46"
      + "224ba212bd94d0cec0259b9d07adad79c1dff4cf7bf136",
  )
}

// The program from before routes wrote these. Pisac led the red stick, and then Lares the blue.
pub fn write_records_without_lines() {
  write_hex(
    "office/.courier/station",
    "434f555249455231000000f5ffffff0a840000df30e4ab42f402466f66666963656346636861736b6145"
      + "7069736163456c6172657382eb33a2f702a205722636837c8c67ee3afea102d02520841f00da12e83b01"
      + "2c711f89e33df478695fa600000182d9a040c36646636861736b61c02ee7457069736163c02ee7456c61"
      + "726573c02ee75820c13d29470c1b61af025fafd53ae4018dc4f3ab7261b43827a1886b2455e9e79ba102"
      + "d02520841fdc17a8d35970ff241f834c2389cb5cdda700000282d9a040c36646636861736b61c02ee745"
      + "7069736163c02ee7456c61726573c02ee75820222fbb7015e6410d38cd08b8ab9cea9e2797d5fb0e20b2"
      + "2e618001bbef4033ad87215b4ef2b7a39466a1308e1cd9d6f8caaefba4e0b78a5f8137f3d3b24e4a05",
  )
  write_hex(
    "red/to-pisac/from-office/receipt",
    "434f5552494552310000001effffffe182a828a55882610ab815457069736163466f666669636582777d"
      + "b3fc606042327a11819cc08019111c6d4392429b25e15c52a575fa11d15fa77bed5f2091434f55524945"
      + "523100000017ffffffe882d02520841f00da12e83b012c711f89e33df478695fa6825125901075ebae7f"
      + "d9d1abb155b47dcaa13cf79d7413ce921b54e68efebdb9",
  )
}

// These are from before a copy that was just taken gave way to the other side's edits, when a
// ledger kept nothing but each file's latest version. Chaska got both files as conflicting copies,
// and took the plan's. The bag has the draft of the marks, and the office's next plan.
pub fn write_records_without_history() {
  write_file("chaska/office/marks", "mine")
  write_file("chaska/office/marks (from office, parcel 3)", "right")
  write_file("chaska/office/plan", "week 1")
  write_hex(
    "chaska/.courier/partners/office/ledger",
    "434f55524945523100000342fffffcbd89d90a7f10674cae57af79777d777ef88ff2a96003a303766bb1"
      + "c9e6e801456d61726b7383392ad85ded826082d02520841f00cb765ff7fb67ba1f278b24c65917faff82"
      + "2ea9fcfa58203fd30542fe3f61b14bd4a4b2dc0b6fb30fa6f63ebce52dd1778aaa8c4dc02cff04024470"
      + "6c616e83392ad85ded826082d02520841ffc9524d65cf3cfb71fb014076f591c252c822ea9fcfa58203f"
      + "d30542fe3f61b14bd4a4b2dc0b6fb30fa6f63ebce52dd1778aaa8c4dc02cff040344706c616e83392ad8"
      + "5ded82a202d02520841ffc9524d65cf3cfb71fb014076f591c252c1f279516c9856251921fdbae04e74e"
      + "18b8e482d02520841fd1586e8bea69d5cf1fd4eefbcc5077904e822ea9fcfa582065af16a60e0f952689"
      + "25118a0d2b21b42a166bba1f36c031837031661a82b4b60660606282d02520841f279516c9856251921f"
      + "dbae04e74e18b8e482d02520841f5621ef30af58c7921f5b7c516dc8cd570968456d61726b7383392ad8"
      + "5ded826082d02520841f00cb765ff7fb67ba1f278b24c65917faff822ea9fcfa58203fd30542fe3f61b1"
      + "4bd4a4b2dc0b6fb30fa6f63ebce52dd1778aaa8c4dc02cff0444706c616e83392ad85ded82a202d02520"
      + "841ffc9524d65cf3cfb71fb014076f591c252c1f279516c9856251921fdbae04e74e18b8e482d0252084"
      + "1fd1586e8bea69d5cf1fd4eefbcc5077904e822ea9fcfa582065af16a60e0f95268925118a0d2b21b42a"
      + "166bba1f36c031837031661a82b4b606581c706c616e202866726f6d206f66666963652c207061726365"
      + "6c20322983392ad85ded826082d02520841f279516c9856251921fdbae04e74e18b8e4822ea9fcfa5820"
      + "65af16a60e0f95268925118a0d2b21b42a166bba1f36c031837031661a82b4b606581d6d61726b732028"
      + "66726f6d206f66666963652c2070617263656c20332983392ad85ded82a102d02520841f79408e59d542"
      + "68fa1fb9133d9ea286565f82d02520841f5621ef30af58c7921f5b7c516dc8cd5709822ea9fcfa582027"
      + "042f4e6eca7d0b2a7ee4026df2ecfa51d3339e6d122aa099118ecd8563bad905606282d02520841f7940"
      + "8e59d54268fa1fb9133d9ea286565f83d85d766bb1c982d02520841f79408e59d54268fa1fb9133d9ea2"
      + "86565f01456d61726b73f66a8609851c247bc7cd287ede2139d36a34794fd9bf150119039079cbc14dc7",
  )
  write_hex(
    "bag/to-chaska/from-office/1.parcel",
    "434f5552494552310000006dffffff9282a828b1b882610ab81546636861736b61466f66666963658376"
      + "6bb1c9e6e801456d61726b7383392ad85ded826082d02520841f79408e59d54268fa1fb9133d9ea28656"
      + "5f822ea9fcfa58208810ad581e59f2bc3928b261707a71308f7e139eb04820366dc4d5c18d980225052a"
      + "4aac9d2cd6485af0592fa1785d64e3bb990f60186a16c515863342944dccf477726f6e67",
  )
  write_hex(
    "bag/to-chaska/from-office/4.parcel",
    "434f55524945523100000083ffffff7c82a828b1b882610ab81546636861736b61466f66666963658376"
      + "6bb1c9e6e80444706c616e83392ad85ded82a102d02520841f279516c9856251921fdbae04e74e18b8e4"
      + "82d02520841fe5901718d8b223241f8c5e91220ade4909822ea9fcfa582074f01213f39c3289ac6b216f"
      + "b1b61feed43707e29c4037118a0a53617b24f37c063f9768068d5c8c60f7321d2d12837c12b57d17e610"
      + "b36aa9691bc8b484c8d39a7765656b2032",
  )
  write_hex(
    "bag/to-chaska/from-office/receipt",
    "434f555249455231000000a6ffffff5982a828a55882610ab81546636861736b61466f66666963658277"
      + "7db3fc6382d02520841f00cb765ff7fb67ba1f278b24c65917faff82d02520841fd1586e8bea69d5cf1f"
      + "d4eefbcc5077904e82d02520841ffc9524d65cf3cfb71fb014076f591c252ca203d85d766bb1c982d025"
      + "20841f79408e59d54268fa1fb9133d9ea286565f01456d61726b7382d02520841fe5901718d8b223241f"
      + "8c5e91220ade49090444706c616e92723d02b1795ea8cbb6563bfa0eda7376f44bf5b9b274a27762e036"
      + "851c5ea4434f55524945523100000017ffffffe882d02520841f5482e8f59f8b34821f4e5803b16d7d33"
      + "b911cfbfaa0ac53bfe9f550be38b14d3ed0631aff70dd53cf4f3050fc66113f948",
  )
}
