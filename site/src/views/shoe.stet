// A shoe from the side. The front of its sole is hinged, so the styles can swing it open.
pub view Shoe(is_peeled: Bool, ...svg) {
  <svg class="shoe" class.peeled={is_peeled} viewBox="0 0 120 76" aria-hidden="true" ...>
    <path class="strands" d="M80 45q2 4-1 8M90 45q3 6-2 12M99 45q3 8-3 15M106 43q4 10-2 18"/>
    <path
      class="upper"
      d="M9 47C7 36 8 24 12 14q2-3 5 0c5 7 15 8 21 1l3-6q3-3 7 0c10 9 22 17 38 20c14 2 24 5 25 13q-5 4-13 4z"
    />
    <path
      class="trim"
      d="M8.3 30C16 31 23 37 25 46.5H9q-1.3-8-.7-16.5zM93 30.2c10 1.8 17.2 4.8 18 11.8q-5 4-13 4h-11q0-10 6-15.8z"
    />
    <path class="stitches" d="M29 43c4-10 8-16 14-22c10 8 22 14 40 17"/>
    <path class="laces" d="M52 12l-4 6M59 17l-4 6M66 21.5l-3.5 6M73 25l-3 6"/>
    <path class="sole-edge" d="M11 50H62"/>
    <path class="sole-edge front" d="M62 50H97q9 0 13-4"/>
    <path class="sole" d="M11 50H62"/>
    <path class="sole front" d="M62 50H97q9 0 13-4"/>
  </svg>
}
