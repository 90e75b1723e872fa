// Asks how an update arrives, and for a paragraph from a real document.
import ../advice/verdict { Delivery }
import ../state

table describe(delivery: Delivery) -> Str {
  :by_choice => "They install it when they choose"
  :automatic => "It arrives by itself, as a web font or a subscription does"
}

pub view CustomersStep() {
  <fieldset>
    <legend>"How does an update reach them?"</legend>
    for delivery in Delivery.all {
      <label>
        <input
          type="radio"
          name="delivery"
          checked={state.customers.delivery == delivery}
          on.change={state.update_interview(it => it.customers.delivery = delivery)}
        />
        {describe(delivery)}
      </label>
    }
  </fieldset>
  <label>
    "A paragraph from a customer’s document"
    <textarea
      rows="5"
      maxlength="2000"
      placeholder="Optional"
      value={state.customers.own_text}
      on.input={state.update_interview(it => it.customers.own_text = copy value)}
    ></textarea>
  </label>
  <p class="hint">
    "It’s tried along with the samples. It stays in this browser, and out of the notes."
  </p>
}
