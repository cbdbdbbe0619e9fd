// Which screen is showing. Each tab remembers its own.

pub table Screen | label: Str {
  marking        | "Mark the cuts"
  rehearsal      | "Rehearse"
  practice       | "Practice"
  guide          | "Cutting guide"
}

pub var screen = opening_screen()

pub fn go_to(chosen: Screen) { @screen = chosen }

// Every screen but Practice shows the owner's answers, so a reload mustn't take staff off it.
fn opening_screen() -> Screen {
  if Storage.get(:tab, "screen") == Screen.practice.name { :practice } else { :marking }
}

task keep_screen {
  restart on @screen

  remember_screen(@screen)
}

pub fn remember_screen(shown: Screen) {
  // The lesson is in another area, so this can't change it.
  claim before Storage.set(area, _, _) { area == :tab }

  _ = Storage.set(:tab, "screen", shown.name)
}
