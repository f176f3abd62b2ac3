// The fields that both forms have.
import text_search
import widgets/combobox { MultiSelect, Option }
import ../rules/applicant { Interest, Language, OrganizationId, Shift }
import ../rules/pick { Pick }
import ../state/records

pub view LanguagesField(
  label: Str,
  placeholder: Str,
  edit chosen: List<Language>,
  edit typed: Text,
) {
  <Several
    id="languages"
    label={label}
    placeholder={placeholder}
    all={Language.all.map(it => Option { value: it.name, label: it.label })}
    chosen={@chosen.map(it => Text(it.name))}
    typed={edit @typed}
    on.change={@chosen = value.filter_map(name => Language.from_name(name))}
  />
}

pub view InterestsField(
  label: Str,
  placeholder: Str,
  edit chosen: List<Interest>,
  edit typed: Text,
) {
  <Several
    id="interests"
    label={label}
    placeholder={placeholder}
    all={Interest.all.map(it => Option { value: it.name, label: it.label })}
    chosen={@chosen.map(it => Text(it.name))}
    typed={edit @typed}
    on.change={@chosen = value.filter_map(name => Interest.from_name(name))}
  />
}

view Several(
  id: HtmlName,
  label: Str,
  placeholder: Str,
  all: [Option],
  chosen: [Text],
  edit typed: Text,
  on.change: List<Text>,
) {
  <div class="several">
    <label for={id}>{label}</label>
    <MultiSelect
      id={id}
      placeholder={if chosen.is_empty() { placeholder } else { "" }}
      chosen={chosen.filter_map(name => all.first_where(it => it.value == name))}
      options={all.filter(it => text_search.contains(it.label, @typed.trim()))}
      on.search={@typed = value}
      on.change={on.change(value.map(it => it.value))}
    />
  </div>
}

pub view ShiftsField(label: Str, edit chosen: List<Shift>) {
  fn set(shift: Shift, is_on: Bool) {
    @chosen = Shift.all.filter(it => if it == shift { is_on } else { @chosen.has(it) })
  }

  <fieldset>
    <legend>{label}</legend>
    for shift in Shift.all {
      <label>
        <input type="checkbox" checked={@chosen.has(shift)} on.change={set(shift, checked)}/>
        {shift.label}
      </label>
    }
  </fieldset>
}

// A choice that has gone gets an option of its own, so that it shows as neither blank nor another.
pub view OrganizationField(
  label: Str,
  blank: Str,
  except: OrganizationId? = none,
  edit chosen: Pick<OrganizationId>?,
) {
  live shown = match @chosen {
    some(pick) if pick.is_in(records.city.directory.organizations) => "{Int(pick.id)}"
    some(_) => "gone"
    none => ""
  }

  // A list that's open isn't redrawn, so it may offer one that has gone.
  fn choose(option: Str) {
    @chosen =
      option.to_int().map(id => Pick.of(OrganizationId(id), records.city.directory.organizations))
  }

  <label>
    {label}
    <select value={@shown} on.change={choose(value)}>
      if @shown == "gone" { <option value="gone" disabled>"Choose another…"</option> }
      <option value="">{blank}</option>
      for id, organization in records.city.directory.organizations key id {
        if id != except { <option value="{Int(id)}">{organization.name}</option> }
      }
    </select>
  </label>
}
