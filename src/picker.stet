// An input above a ranked list, for picking a node, a channel or a modem model by typed text.
import extra/term_ui as ui
import extra/tui { Run, Style }
import ./search { Choice, Piece, Search }

// `row` is a position in the ranked list.
pub data Picker { typed: Text = "", row: Size = 0 }

// What's shown beside a choice.
pub data Remark { text: Text, style: Style = Style { dim: true } }

// The underline shows the match where there's no color.
const match_style = Style { color: :yellow, bold: true, underline: true }

// Returns the position in `choices` of the one that's picked, when Enter is pressed. `name` is the
// name of the input, and `remark` is only called for the choices that are in view.
pub fn Picker.show(
  edit self,
  name: Str,
  placeholder: Str,
  choices: [Choice],
  remark: fn(Size) -> Remark,
) -> Size? {
  earlier = copy @typed
  is_entered = ui.text_input(name, edit @typed, placeholder: placeholder)
  if @typed != earlier { @row = 0 }

  search = Search(@typed)
  ranked = search.rank(choices)
  if ranked.is_empty() {
    ui.label("Nothing matches.", style: Style { dim: true })
    ui.spacer()
    return none
  }

  @row = ui.table_list(
    "{name} list",
    columns_for(choices),
    ranked.size,
    @row,
    takes_focus: false,
    (row, column) => {
      at = ranked[row]
      (name_pieces, frequency_pieces) = search.highlight(choices[at])
      if column == 0 {
        ui.styled_text(runs_of(name_pieces))
      } else if column == 1 and choices[at].khz is not none {
        ui.styled_text(runs_of(frequency_pieces), wraps: false, align: :right)
      } else {
        shown = remark(at)
        ui.text(shown.text, style: shown.style)
      }
    },
  )

  if is_entered { ranked[@row] } else { none }
}

// Returns the name of the choice that Enter would pick.
pub fn Picker.selected_name(self, choices: [Choice]) -> Text? {
  choices[try Search(@typed).rank(choices).get(@row)].name
}

// Stays on the same row if no choice of that name is listed.
pub fn Picker.select(edit self, choices: [Choice], name: Str) {
  @row = Search(@typed).rank(choices).find_where(at => choices[at].name == name) else return
}

fn columns_for(choices: [Choice]) -> List<ui.TableColumn> {
  remarks = ui.TableColumn { title: "" }
  if choices.all(choice => choice.khz is none) {
    return [ui.TableColumn { title: "Name", width: :at_most(40) }, remarks]
  }

  [
    ui.TableColumn { title: "Label", width: :at_most(20) },
    ui.TableColumn { title: "Center", width: :fit, align: :right },
    remarks,
  ]
}

fn runs_of(pieces: [Piece]) -> List<Run> {
  pieces.map(piece => Run {
    text: piece.text,
    style: if piece.is_match { match_style } else { Style {} },
  })
}
