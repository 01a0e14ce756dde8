// A program that uses the package: a mail app's screen, and a few clumsy touches on it.
import touchtargets { Habit, Hit, Magnifier, Rect, Screen, Target, Touch }

data Control { name: Text, target: Target }

// While a magnifier shows, the touch that opened it is kept, since that's the one to learn from.
data Question { magnifier: Magnifier, first_touch: Touch }

type App { names: List<Text>, screen: Screen, habit: Habit = Habit(), question: Question? = none }

fn controls() -> List<Control> {
  page = Rect(0, 60, 390, 784)
  [
    Control {
      name: "the toolbar",
      target: Target { boxes: [Rect(0, 0, 390, 60)], layer: 1, kind: :inert },
    },
    Control { name: "Reply", target: Target { boxes: [Rect(20, 22, 16, 16)], layer: 2 } },
    Control {
      name: "Delete",
      target: Target { boxes: [Rect(350, 22, 16, 16)], layer: 2, kind: :destructive },
    },
    Control { name: "Old news", target: Target { boxes: [Rect(120, 20, 120, 18)], clip: page } },
    Control { name: "Agenda", target: Target { boxes: [Rect(20, 200, 120, 18)], clip: page } },
    Control { name: "Minutes", target: Target { boxes: [Rect(20, 218, 120, 18)], clip: page } },
  ]
}

fn App.on_touch(edit self, touch: Touch) -> Text {
  if @question.take() is some(question) {
    hit = @screen.retry(question.magnifier, touch, @habit.offset()) else return "nothing"
    return @activate(hit, question.first_touch)
  }

  match @screen.resolve(touch, @habit.offset()) {
    :hit(hit) => @activate(hit, touch)
    :miss => "nothing"
    :magnify(magnifier) => {
      // A real app would now draw magnifier.region, scaled up to fill magnifier.view.
      @question = Question { magnifier, first_touch: touch }
      names = magnifier.contenders.map(target => @names[target])
      "{names.join(" or ")}? Magnified {magnifier.zoom} times"
    }
  }
}

fn App.activate(edit self, hit: Hit, touch: Touch) -> Text {
  // This app has no undo. One that does should only teach the hits that weren't undone.
  @screen.learn(edit @habit, touch, hit.target)
  "{@names[hit.target]} at ({hit.point.x}, {hit.point.y})"
}

fn main() {
  all = controls()
  var app = App {
    names: all.map(control => control.name),
    screen: Screen(Rect(0, 0, 390, 844), all.map(control => control.target)),
  }

  Console.print("Below Reply: {app.on_touch(Touch(28, 46, 6))}")
  Console.print("On a link that has scrolled away: {app.on_touch(Touch(180, 29, 15))}")
  Console.print("Between two links: {app.on_touch(Touch(70, 222, 20))}")
  Console.print("  Second try: {app.on_touch(Touch(130, 245, 20))}")
  Console.print("Below Delete: {app.on_touch(Touch(358, 46, 6))}")
  Console.print("  Second try: {app.on_touch(Touch(100, 600, 6))}")
}
