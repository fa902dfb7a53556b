// What a visitor sees: the idea, a made-up tower, and the form to sign in.
import messages { translate }
import ../../src/books { Share }
import ./sign_in { SignInForm }
import ./tower { Light, Tower }

const example: List<Share> = List.filled_by(14, at => Share {
  number: if at < 2 { "G{at + 1}" } else { "{at / 2}0{at % 2 + 1}" },
  floor: at / 2,
  amount: (at / 2 + 1) * 500,
})

fn example_light(share: Share) -> Light {
  if share.number is "201" | "402" | "501" { :unpaid } else { :paid }
}

pub view Welcome() {
  <div class="welcome">
    <div class="stack">
      <h1>{translate("Get the elevator moving again")}</h1>
      <p class="muted">
        {translate(
          "Share the building's urgent repairs by floor. Neighbors who cover a missing share are repaid as the late money arrives."
        )}
      </p>
      <SignInForm/>
    </div>
    <div aria-hidden="true">
      <Tower
        shares={example}
        lights={Map.of(example, it => (it.number, example_light(it)))}
        percent={75}
      />
    </div>
  </div>
}
