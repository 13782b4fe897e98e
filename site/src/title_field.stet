// A step's title, which suggests earlier steps. Picking one fills in its cost too.
import widgets/combobox
import ../../share/money { Amount, dollars }
import ../../src/prices

pub view TitleField(
  id: HtmlName,
  name: HtmlName,
  label: Str,
  edit title: Text,
  edit cost: Amount?,
) {
  live suggested = Server.prices.suggest(@title)

  <div class="title">
    <label for={id}>{label}</label>
    <combobox.Combobox
      id={id}
      name={name}
      popup_label="Earlier steps"
      required
      text={@title}
      options={@suggested else []}
      no_options=""
      on.input={@title = value}
      on.pick={(@title, @cost) = (value.title, value.cost)}
    >
      view row(price) {
        <span class="suggestion">{price.title} <b>{dollars(price.cost)}</b></span>
      }
    </combobox.Combobox>
  </div>
}
