<style>
text { font-family: Helvetica, Arial, sans-serif; font-size: 15px; fill: #eef6fb }
.title { font-size: 26px; font-weight: bold }
.clock { font: bold 36px Menlo, Consolas, monospace }
.gap text { font-family: Menlo, Consolas, monospace }
.strong { font-weight: bold }
.quiet { fill: #9db6c8 }
.small { font-size: 12px; fill: #9db6c8 }
.estimate { fill: #ffc53d; font-style: italic }
.doubtful { fill: #ff8a70; font-weight: bold }
.record { fill: #ff8fd0 }
.badge { font-size: 12px; font-weight: bold; fill: #0c1c2b }
.cap0 { color: #ff6b6b }
.cap1 { color: #ffffff }
.cap2 { color: #7be07b }
.cap3 { color: #c3a0ff }
.cap4 { color: #5ff0e0 }
.cap5 { color: #ff9448 }
.cap6 { color: #d6f55a }
.cap7 { color: #9cc4ff }
</style>
<defs>
  <linearGradient id="water" x2="0" y2="1">
    <stop offset="0" stop-color="#1483b8"/>
    <stop offset="1" stop-color="#0c6399"/>
  </linearGradient>
  <pattern id="tiles" width="12" height="12" patternUnits="userSpaceOnUse">
    <path d="M0 0H12M0 0V12" stroke="#fff" stroke-opacity="0.09"/>
  </pattern>
  <g id="body" stroke="none">
    <ellipse cx="-1" rx="10" ry="5.5" fill="#efc6a2"/>
    <rect x="-13" y="-4.5" width="11" height="9" rx="3" fill="currentColor"/>
    <circle cx="12" r="4.5" fill="currentColor" stroke="#0c1c2b" stroke-width="0.6"/>
  </g>
  <g id="wake" stroke="none" fill="#fff">
    <path d="M18 0Q4 -12 -28 -14Q-16 0 -28 14Q4 12 18 0" opacity="0.16"/>
    <ellipse cx="-25" rx="6" ry="6" opacity="0.5">
      <animate attributeName="ry" values="4;8;4" dur="0.35s" repeatCount="indefinite"/>
    </ellipse>
  </g>
  <g id="streamline">
    <path d="M5 -5L15 -4L27 0M5 5L15 4L27 0M-12 -2L-27 -1M-12 2L-27 1"/>
    <use href="#body"/>
  </g>
  <circle id="face" cx="10.5" r="3" fill="#efc6a2" stroke="none"/>
</defs>
