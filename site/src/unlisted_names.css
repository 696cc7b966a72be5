form { flex: 0 1 auto }
li { flex-wrap: wrap }
li > div { min-width: 10rem }
