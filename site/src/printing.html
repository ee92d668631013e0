<style>
  body { max-width: 34rem; margin: 0 auto; padding: 1.5rem; background: #f5eedc; color: #262637;
    font: 18px/1.55 "Iowan Old Style", Palatino, Georgia, serif }
  header { margin: 4rem 0; text-align: center }
  header p, small { font-style: italic; color: #6b6355 }
  h1 { margin: 0; font-weight: 400 }
  h2 { font-size: 0.7rem; font-weight: 400; letter-spacing: 0.14em; text-transform: uppercase; color: #6b6355 }
  article { margin: 1.5rem 0; padding: 0.5rem 1rem; break-inside: avoid }
  article p { margin: 0.3rem 0; font-size: 1.2rem }
  .pause { word-spacing: 0.55em }
  .by-you { margin-left: 22% }
  :target { background: #f0cf7a66 }
  section { margin-top: 3rem; padding-top: 1.5rem; border-top: 1px solid #0002 }
  dt { margin-top: 0.6rem; color: #1f4f8f }
  dd i { color: #a3372b }
  a { color: inherit }
  @media print { body { background: none } }
</style>
