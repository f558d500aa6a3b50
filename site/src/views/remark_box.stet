// Holds the blank for a remark. If one is missing, a message lies in the blank and says so.
pub view RemarkBox(is_missing: Bool, message: Str, children: view()) {
  <div class="remark-box">
    children()
    if is_missing { <p class="amiss">{message}</p> }
  </div>
}
