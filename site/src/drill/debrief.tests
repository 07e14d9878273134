import test_tabs { css }
import ../steps { code_on_label, next_call, right_answer, sign_in }

with test_tabs

test "after each call, the debrief shows its twin or what its gap could hide" {
  tab = sign_in("Ada")
  for _ in 0..15 {
    (code, answer) = (code_on_label(tab), right_answer(tab))
    expect tab.count(css(".fit")) == 0
    tab.click(answer)
    expect tab.count(css(".fit")) == 7
    expect tab.count(css(".fit-unknown")) > 0 or answer != "Ask for more"
    if code.has('?') {
      shown = Set.of(tab.texts(css(".possibilities strong"))).keys()
      expect if answer == "Ask for more" { shown.size == 2 } else { shown == [answer] }
    } else if ["K20-LD", "K26-LD"].has(code[..6]) and code.ends_with("-6") {
      // No line comes after the last of Exception A1, so there's no twin.
      expect tab.count(css(".twins")) == 0
      expect tab.texts(css(".reason")) == ["It fits Batch A, but Exception A1 takes it out."]
    } else {
      verdicts = tab.texts(css(".twins strong"))
      expect tab.texts(css(".twins code"))[0] == code
      expect verdicts[0] == answer and verdicts[1] != answer
    }

    next_call(tab)
  }
}
