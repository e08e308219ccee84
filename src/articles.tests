import server/scenarios { anonymous }
import ./main { play }
import ./office { office_with }
import ./people { invited }

with scenarios

test "a firm count lets numbering go on, and shifts the pages behind it" {
  play(() => {
    office = office_with("4! 10? 6 3?")
    expect office.order()
      == ["A 101–104 ready", "B 105–114 blocking", "C 115–120 waiting", "D 121–123 estimated"]
    office.report("B", 12)
    expect office.order()
      == ["A 101–104 ready", "B 105–116 ready", "C 117–122 ready", "D 123–125 blocking"]
  })
}

test "an article is reported on by its editor or a managing editor, and nobody else" {
  play(() => {
    office = office_with("10?")
    entry = office.entry("A")
    change = Edit.of(entry.report, Report { pages: 9, is_firm: true })
    reporting = Server.articles.report(office.issue_id, entry.id, change)
    expect anonymous().send(reporting) fails e and e.kind is :signed_out
    expect invited("vi").0.send(reporting) fails e and e.kind is :forbidden
    expect invited("raj", :production_editor).0.send(reporting) fails e and e.kind is :forbidden
    expect office.manager.send(reporting).pages == 9
  })
}

test "any production editor may report on an article that has no editor" {
  play(() => {
    office = office_with("")
    added = NewArticle { details: ArticleDetails { code: "A", title: "Paper A" }, pages: 4 }
    id = office.manager.send(Server.articles.add(office.issue_id, added))
    reporting =
      Server.articles.report(office.issue_id, id, Edit.of(Report { pages: 4 }, Report { pages: 5 }))
    expect invited("vi").0.send(reporting) fails e and e.kind is :forbidden
    expect office.editor.send(reporting).pages == 5
  })
}

test "an article isn't added twice, for a viewer to edit, or by a production editor" {
  play(() => {
    office = office_with("4").with_issue(4, 200)
    var added = NewArticle { details: ArticleDetails { code: " a ", title: "Again" }, pages: 4 }
    expect office.manager.send(Server.articles.add(office.issue_id, added)) fails e
      and e.message.ends_with("is already in Vol. 58, No. 3.")

    added.details.code = "B"
    expect office.editor.send(Server.articles.add(office.issue_id, added)) fails e
      and e.kind is :forbidden

    added.details.editor_id = invited("vi").1
    expect office.manager.send(Server.articles.add(office.issue_id, added)) fails e
      and e.message.contains("isn't an editor")
  })
}
