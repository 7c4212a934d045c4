// The bar for "Take back" and "Wait". They're pressed over and over, so they keep their places on
// the screen whatever happens. time_bar.css sees to that.

pub view TimeBar(children: view()) {
  <div class="time-bar">children()</div>
}
