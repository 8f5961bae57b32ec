button.plain { display: block }
.aside { line-height: 1.3 }
.wall { border-bottom: 3px solid; text-align: center }
.doors { padding-top: 0.2rem; border-top: 3px dashed; text-align: center }
h3 { margin: 0.6rem 0 -0.6rem }
li { padding: 0.4rem 0; border-bottom: 1px solid var(--rule); font-size: 0.95rem; line-height: 1.3 }
