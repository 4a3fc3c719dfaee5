// The choices that apply to the whole book.
import ../book/front { in_front_limits }
import ../desk
import ../layout/format {
  Format, Limits, Paper, margin_limits, page_limits, square_limits, type_limits,
}
import ../layout/furniture

pub view Settings() {
  format = desk.format

  <aside class="settings" aria-label="Settings">
    <label>"Book title" <input value={desk.title} on.input={desk.set_title(value)}/></label>
    <WholeNumber
      label="Pages in front"
      limits={in_front_limits}
      amount={desk.pages_in_front}
      on.enter={desk.set_pages_in_front(value)}
    />
    <PageSize format={format}/>
    <Slider
      label="Smallest type"
      unit="pt"
      limits={type_limits}
      amount={format.smallest_type}
      on.slide={desk.set_format(Format { ..desk.format, smallest_type: value })}
    />
    <Slider
      label="Smallest square"
      unit="mm"
      limits={square_limits}
      amount={format.smallest_square}
      on.slide={desk.set_format(Format { ..desk.format, smallest_square: value })}
    />
    <Specimen format={format}/>
    <Slider
      label="Margins"
      unit="mm"
      limits={margin_limits}
      amount={format.margin}
      on.slide={desk.set_format(Format { ..desk.format, margin: value })}
    />
    <Options format={format}/>
  </aside>
}

view PageSize(format: Format) {
  <label>
    "Page size"
    <select
      value={format.paper}
      on.change={desk.set_format(Format { ..desk.format, paper: value })}
    >
      for paper in Paper.all { <option value={paper.name}>{paper.label}</option> }
    </select>
  </label>
  if format.paper == :custom {
    <div class="pair">
      <WholeNumber
        label="Width in mm"
        limits={page_limits}
        amount={format.custom_width}
        on.enter={desk.set_format(Format { ..desk.format, custom_width: value })}
      />
      <WholeNumber
        label="Height in mm"
        limits={page_limits}
        amount={format.custom_height}
        on.enter={desk.set_format(Format { ..desk.format, custom_height: value })}
      />
    </div>
  }
}

view WholeNumber(label: Str, limits: Limits, amount: Int, on.enter: Int) {
  var is_refused = false

  fn enter(text: Str) {
    if text.trim().to_int() is some(number) and limits.least <= number <= limits.most {
      @is_refused = false
      on.enter(number)
    } else {
      @is_refused = true
    }
  }

  <div>
    <label>{label} <input inputmode="numeric" value="{amount}" on.change={enter(value)}/></label>
    <div class="refusal">
      if @is_refused {
        <small class="danger" role="alert">
          "Use a whole number from {limits.least} to {limits.most}."
        </small>
      }
    </div>
  </div>
}

view Slider(label: Str, unit: Str, limits: Limits, amount: Int, on.slide: Int) {
  <label class="slider">
    <span>{label}</span>
    <b>"{amount} {unit}"</b>
    <input
      type="range"
      aria-label={label}
      aria-valuetext="{amount} {unit}"
      min={limits.least}
      max={limits.most}
      value={amount}
      on.input={on.slide(value)}
    />
  </label>
}

// The minimums at their real size, as nearly as a screen knows it.
view Specimen(format: Format) {
  side = format.square_millimeters(furniture.growth_for_numbers(format, 99))

  <figure>
    <div class="specimen" style.font-size="{format.smallest_type}pt" aria-hidden="true">
      <span class="square" style.width="{side}mm" style.height="{side}mm">"12"</span>
      <span class.bold={format.has_bold_clues}>"Easy to read"</span>
    </div>
    <figcaption>
      if side > format.smallest_square {
        "A puzzle's squares will be {side} mm or more, to leave room to write under a {format.smallest_type} pt number."
      } else {
        "Nothing in the book is smaller than this."
      }
    </figcaption>
  </figure>
}

view Options(format: Format) {
  <div class="options">
    <Option
      is_on={format.enlarges}
      on.toggle={desk.set_format(Format { ..desk.format, enlarges: value })}
    >
      "Enlarge where there's room"
    </Option>
    <Option
      is_on={format.may_cross_fold}
      on.toggle={desk.set_format(Format { ..desk.format, may_cross_fold: value })}
    >
      "Long answers may cross the fold"
    </Option>
    <Option
      is_on={format.has_bold_clues}
      on.toggle={desk.set_format(Format { ..desk.format, has_bold_clues: value })}
    >
      "Bold clues"
    </Option>
    <Option
      is_on={format.has_gray_blocks}
      on.toggle={desk.set_format(Format { ..desk.format, has_gray_blocks: value })}
    >
      "Gray blocks, to save ink"
    </Option>
  </div>
}

view Option(is_on: Bool, on.toggle: Bool, children: view()) {
  <label><input type="checkbox" checked={is_on} on.change={on.toggle(checked)}/>children()</label>
}
