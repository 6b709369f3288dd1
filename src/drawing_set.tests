import ./samples { house }

test "every file is marked for review, and is known as part of a set" {
  for document in documents(Plan(house())) {
    expect document.contents.contains("FOR INSTALLER REVIEW")
    expect is_document_name(document.name)
  }
}

test "all.html has every sheet" {
  all = documents(Plan(house()))
  page = all.first_where(document => document.name == "all.html") else panic("it's in every set")
  for document in all.filter(document => document.name.ends_with(".svg")) {
    expect page.contents.contains(document.contents)
  }
}
