import ../rules/summary { Standing }

pub view StandingBadge(standing: Standing) {
  match standing {
    :incomplete => <span class="badge warning">"Incomplete"</span>
    :unpriced => <span class="badge">"No menu price"</span>
    :on_target => <span class="badge success">"On target"</span>
    :under_target => <span class="badge danger">"Under target"</span>
  }
}
