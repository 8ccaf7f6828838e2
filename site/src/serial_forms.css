form { max-width: none }
.serial-fields { --cover-width: 13rem; display: flex; gap: 3rem }
.serial-fields > .stack { flex: 1; max-width: 40rem }
