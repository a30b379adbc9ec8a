// How much room the dog takes, and how well it jumps.
import ../plan
import ./fields { Group, Slider }

pub view Measures() {
  dog = plan.current.dog

  <Group title="Lying down">
    <small>"Measure the dog flat on its side. Shade counts only where all of it fits."</small>
    <Slider
      label="Nose to rump"
      amount={dog.length}
      least={80}
      most={150}
      step={5}
      on.slide={plan.preview(it => it.dog.length = value)}
    />
    <Slider
      label="Back to paws"
      amount={dog.width}
      least={50}
      most={90}
      step={5}
      on.slide={plan.preview(it => it.dog.width = value)}
    />
    <Slider
      label="Height lying down"
      amount={dog.height}
      least={20}
      most={40}
      step={5}
      on.slide={plan.preview(it => it.dog.height = value)}
    />
  </Group>
  <Group title="Jumping">
    <small>
      "These start as guesses. Ask the kennel what this dog has got over, and err on the high side."
    </small>
    <Slider
      label="Scrambles up"
      amount={dog.jump}
      least={120}
      most={200}
      on.slide={plan.preview(it => it.dog.jump = value)}
    />
    <Slider
      label="Leaps across"
      amount={dog.leap}
      least={50}
      most={250}
      on.slide={plan.preview(it => it.dog.leap = value)}
    />
  </Group>
}
