// The app's emblem, drawn to match the icons.

pub view BigTop() {
  <svg
    class="big-top"
    viewBox="0 0 24 24"
    width="24"
    height="24"
    fill="none"
    stroke="currentColor"
    stroke-width="1.6"
    stroke-linecap="round"
    stroke-linejoin="round"
    aria-hidden="true"
  >
    <path d="M12 6V1.5l3.5 1.3L12 4"/>
    <path d="M2 13c4-1.5 8-4 10-7c2 3 6 5.5 10 7z"/>
    <path d="M12 6c-.5 3-2 5.5-3.5 7M12 6c.5 3 2 5.5 3.5 7"/>
    <path d="M4 13l-1 9h18l-1-9M9 22c1.5-1.5 2.5-3.5 3-6c.5 2.5 1.5 4.5 3 6"/>
  </svg>
}
