// Everything that has been announced, newest first.
import ../../share/rink_time
import ../../src/account
import ../../src/notice_board
import ../../src/publishing
import ./layout { ChangeList, NarrowLayout }

view NewsScreen() at "/news" in NarrowLayout {
  live notices = await Server.notice_board.news()
  live me = await Server.account.me()

  <title>"Announcements"</title>
  <h1>"Announcements"</h1>
  if @me.is_organizer {
    <form
      on.submit={
        await Server.publishing.post(form)
        form.reset()
      }
    >
      <div>
        <label>"New announcement" <textarea name="message" rows="2" required></textarea></label>
      </div>
      <button class="primary">"Announce"</button>
    </form>
  }
  if @notices.is_empty() { <p class="empty">"Nothing has been announced yet."</p> }
  for notice in @notices {
    <article class="card notice">
      <small class="muted">{rink_time.day_and_clock(notice.at)}</small>
      if not notice.message.is_blank() { <p>{notice.message}</p> }
      <ChangeList changes={notice.changes}/>
    </article>
  }
}
