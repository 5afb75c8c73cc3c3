.report p { margin: 0 }
