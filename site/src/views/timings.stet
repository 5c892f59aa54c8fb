// The test frame's timings, what the farm can offer, and how its time may be divided.
import fields as record_fields
import extra/data_table
import ../desk
import ../rules/fields { Field }
import ../rules/layers { Layer }
import ../words
import ./caps { Caps }
import ./date_entry { DateEntry }

data Row is record_fields.Fields { layer: Layer }

const columns = [
  data_table.column("layer", "Layer", sortable: false),
  data_table.column("samples", "Samples", has_data: false),
  data_table.column("time", "Time", has_data: false),
]

pub view Timings() {
  <div class="timings">
    <TestFrame/>
    <FarmForm/>
    <Caps/>
  </div>
}

view TestFrame() {
  live rows = desk.sheet.layers().map(layer => Row { layer })
  live table = data_table.table(@rows, row => row.layer.name, columns)

  <div class="stack">
    <h3>"The test frame's samples per pixel, and times"</h3>
    <small class="muted" id="samples-hint">
      "Type real samples, even if your renderer squares its settings. A squared setting of 3 is typed as 9."
    </small>
    <data_table.Table
      table={@table}
      label="The test frame's layers"
      empty="Every layer is left out."
      cards={false}
    >
      view cell(row, column) {
        match column {
          "layer" => <span class="layer-name" data-layer={row.layer.name}>{row.layer.label}</span>
          "samples" => <Entry field={:samples(row.layer)}/>
          else => <Entry field={:time(row.layer)}/>
        }
      }
    </data_table.Table>
    <LabeledEntry
      field={:setup}
      hint="The part of a frame that samples don't change, such as loading the scene. Ninety seconds can be typed as 90, 1:30 or 1m 30s."
    />
  </div>
}

view FarmForm() {
  <div class="stack">
    <h3>"The farm"</h3>
    <div class="pairs">
      <LabeledEntry field={:frames} hint="In the whole shot."/>
      <LabeledEntry field={:machines} hint="Each renders one frame at a time."/>
      <LabeledEntry field={:hours} hint="The budget. Ten machines for an hour are ten farm hours."/>
      <LabeledEntry
        field={:reserve}
        hint="The percent of the hours, and of the time left, that's kept for slow frames."
      />
      // The keys keep the parts of a half-typed date from showing in the other shot.
      <DateEntry field={:start} key={desk.is_example}>
        if desk.sheet.date(:start) is :at(start) and start < desk.now {
          "That has passed, so the plan starts now."
        } else {
          "Leave it blank to start now."
        }
      </DateEntry>
      <DateEntry field={:deadline} key={desk.is_example}>
        "When the last frame has to be done."
      </DateEntry>
    </div>
  </div>
}

view LabeledEntry(field: Field, hint: Str) {
  <label>{words.field_name(field)}<Entry field={field}/><small>{hint}</small></label>
}

// The text is saved as it's typed, even if it's wrong, so a plan never comes from an earlier value.
view Entry(field: Field) {
  live text = desk.sheet.text(field)
  live is_wrong = not @text.is_blank() and field.read(@text) is none

  <input
    aria-label={words.field_name(field)}
    aria-describedby={if field is :samples(_) { "samples-hint" } else { none }}
    aria-invalid={@is_wrong}
    inputmode={if field is :time(_) | :setup { "text" } else { "decimal" }}
    autocomplete="off"
    value={@text}
    on.input={desk.set_text(field, value)}
  />
  if @is_wrong {
    <small class="mistake" role="alert">{field.advice()}</small>
  }
}
