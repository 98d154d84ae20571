{
  "site/src/account_screen.Say.change_password: Change password": "تغییر گذرواژه",
  "site/src/account_screen.Say.heading: Your account": "حساب شما",
  "site/src/account_screen.Say.name_hint: This is how each edition credits your paintings.": "نام شما در هر نسخه به این صورت زیر نگاره‌هایتان می‌آید.",
  "site/src/account_screen.Say.name_saved: Your name has been saved.": "نام شما ذخیره شد.",
  "site/src/account_screen.Say.new_password: New password": "گذرواژهٔ تازه",
  "site/src/account_screen.Say.old_password: Current password": "گذرواژهٔ کنونی",
  "site/src/account_screen.Say.password_changed: Your password has been changed.": "گذرواژهٔ شما تغییر کرد.",
  "site/src/account_screen.Say.save_name: Save name": "ذخیرهٔ نام",
  "site/src/album_actions.Say.binding: Binding…": "صحافی…",
  "site/src/album_actions.Say.cancel: Cancel": "انصراف",
  "site/src/album_actions.Say.delete: Delete the album": "حذف مرقع",
  "site/src/album_actions.Say.delete_is_final: Its paintings, approvals and history will go with it. This can't be undone.": "نگاره‌ها، تأییدها و تاریخچهٔ آن هم حذف می‌شوند. این کار برگشت‌پذیر نیست.",
  "site/src/album_actions.Say.delete_it: Delete": "حذف",
  "site/src/album_actions.Say.has_draft: Save or discard the new order first.": "نخست ترتیب تازه را ذخیره کنید یا کنار بگذارید.",
  "site/src/album_actions.Say.more: More for this album": "کارهای دیگر این مرقع",
  "site/src/album_actions.Say.not_agreed: Every painting has to be approved first.": "نخست باید همهٔ نگاره‌ها تأیید شوند.",
  "site/src/album_actions.Say.really_delete: Delete “{title}”?": "«{title}» حذف شود؟",
  "site/src/album_actions.Say.really_release: Release “{title}”?": "«{title}» منتشر شود؟",
  "site/src/album_actions.Say.release: Release": "انتشار",
  "site/src/album_actions.Say.release_is_final: Both editions will be fixed as they are now. This can't be undone.": "هر دو نسخه به همین صورت قطعی می‌شوند. این کار برگشت‌پذیر نیست.",
  "site/src/album_actions.Say.release_it: Release both editions": "انتشار هر دو نسخه",
  "site/src/album_actions.Say.released: The album has been released.": "مرقع منتشر شد.",
  "site/src/album_actions.Say.rename: Rename the album": "تغییر عنوان مرقع",
  "site/src/album_actions.Say.save: Save": "ذخیره",
  "site/src/album_frame.Say.approvals: Approvals": "تأییدها",
  "site/src/album_frame.Say.editions: Both editions": "هر دو نسخه",
  "site/src/album_frame.Say.extent: {paintings, plural, =0 {No paintings} one {# painting} other {# paintings}} · {pages, plural, other {# pages}} · {blanks, plural, =0 {no blanks} one {# blank} other {# blanks}}": "{paintings, plural, =0 {بدون نگاره} other {# نگاره}}، {pages, plural, other {# صفحه}}، {blanks, plural, =0 {بدون صفحهٔ سفید} other {# صفحهٔ سفید}}",
  "site/src/album_frame.Say.history: History": "تاریخچه",
  "site/src/album_frame.Say.pages: Page list": "فهرست صفحه‌ها",
  "site/src/album_frame.Say.paintings: Paintings": "نگاره‌ها",
  "site/src/album_frame.Say.screens: This album": "این مرقع",
  "site/src/album_frame.Say.sewn: {binding} · {gatherings, plural, one {# gathering} other {# gatherings}}": "{binding}، {gatherings, plural, other {# جزوه}}",
  "site/src/album_frame.Say.sheets: Sheets": "ورق‌ها",
  "site/src/answer_panel.Say.approve: Approve": "تأیید",
  "site/src/answer_panel.Say.approve_one: Approve {title}": "تأیید {title}",
  "site/src/answer_panel.Say.faced: When its painter last answered, it faced “{title}”.": "هنگام آخرین پاسخ نگارگر، روبه‌روی «{title}» بود.",
  "site/src/answer_panel.Say.faced_blank: When its painter last answered, it faced a blank page.": "هنگام آخرین پاسخ نگارگر، روبه‌روی صفحه‌ای سفید بود.",
  "site/src/answer_panel.Say.faced_itself: When its painter last answered, it spanned both pages.": "هنگام آخرین پاسخ نگارگر، هر دو صفحه را می‌گرفت.",
  "site/src/answer_panel.Say.faces: Faces “{title}” by {painter}.": "روبه‌روی «{title}» اثر {painter} است.",
  "site/src/answer_panel.Say.faces_blank: Faces a blank page.": "روبه‌روی صفحه‌ای سفید است.",
  "site/src/answer_panel.Say.faces_itself: Spans both pages, and faces itself.": "هر دو صفحه را می‌گیرد و روبه‌روی خودش است.",
  "site/src/answer_panel.Say.has_changed: This opening has been changed since its painter last answered.": "این دو صفحه پس از آخرین پاسخ نگارگر تغییر کرده‌اند.",
  "site/src/answer_panel.Say.painted_by: by {painter}": "اثر {painter}",
  "site/src/answer_panel.Say.request: Ask for a change": "درخواست تغییر",
  "site/src/answer_panel.Say.request_one: Ask for a change to {title}": "درخواست تغییر برای {title}",
  "site/src/answer_panel.Say.send: Send to the master": "فرستادن برای استاد",
  "site/src/answer_panel.Say.take_back: Take back": "پس گرفتن",
  "site/src/answer_panel.Say.take_back_one: Take back your answer for {title}": "پس گرفتن پاسخ شما برای {title}",
  "site/src/answer_panel.Say.what_to_change: What would you like changed?": "چه تغییری می‌خواهید؟",
  "site/src/answer_panel.Say.who_reads: Only you and the masters can read this. The album can't be released until you approve.": "تنها شما و استادان این را می‌خوانید. تا شما تأیید نکنید، مرقع منتشر نمی‌شود.",
  "site/src/app.Say.go_home: Go to the albums": "رفتن به مرقع‌ها",
  "site/src/approvals_screen.Say.everyone: Every painter": "همهٔ نگارگران",
  "site/src/approvals_screen.Say.none_yet: There's nothing to approve until the master lists some paintings.": "تا استاد نگاره‌ای نیفزاید، چیزی برای تأیید نیست.",
  "site/src/approvals_screen.Say.remind: Remind by email": "یادآوری با ایمیل",
  "site/src/approvals_screen.Say.reminded: A reminder is on its way to {count, plural, one {# painter} other {# painters}}.": "یادآوری برای {count, plural, other {# نگارگر}} در راه است.",
  "site/src/approvals_screen.Say.tally: {approved, number} of {total, number}": "{approved, number} از {total, number}",
  "site/src/approvals_screen.Say.yours: Your paintings": "نگاره‌های شما",
  "site/src/binding_dialog.Say.cancel: Cancel": "انصراف",
  "site/src/binding_dialog.Say.current: Current": "کنونی",
  "site/src/binding_dialog.Say.extent: {pages, plural, other {# pages}} · {blanks, plural, =0 {no blanks} one {# blank} other {# blanks}} · {gatherings, plural, =0 {no gatherings} one {# gathering} other {# gatherings}}": "{pages, plural, other {# صفحه}}، {blanks, plural, =0 {بدون صفحهٔ سفید} other {# صفحهٔ سفید}}، {gatherings, plural, =0 {بدون جزوه} other {# جزوه}}",
  "site/src/binding_dialog.Say.for_saved_order: These counts are for the saved order.": "این شمارها برای ترتیب ذخیره‌شده است.",
  "site/src/binding_dialog.Say.heading: Binding": "صحافی",
  "site/src/binding_dialog.Say.hint: Sewing may add blank pages, so that each two-page painting is on one piece of paper. No painter will have to answer again.": "دوخت ممکن است صفحه‌های سفید بیفزاید تا هر نگارهٔ دوصفحه‌ای بر یک تکه کاغذ بیفتد. هیچ نگارگری لازم نیست دوباره پاسخ دهد.",
  "site/src/binding_dialog.Say.save: Save binding": "ذخیرهٔ صحافی",
  "site/src/bindings.Say.loose: Loose leaves": "برگ‌های جدا",
  "site/src/bindings.Say.sewn: Sewn in gatherings of up to {sheets, plural, one {# sheet} other {# sheets}}": "دوخته در جزوه‌های حداکثر {sheets, plural, other {# ورقی}}",
  "site/src/books.Say.english_edition: English edition": "نسخهٔ انگلیسی",
  "site/src/books.Say.from_the_left: Read from the left": "از چپ خوانده می‌شود",
  "site/src/books.Say.from_the_right: Read from the right": "از راست خوانده می‌شود",
  "site/src/books.Say.persian_edition: Persian edition": "نسخهٔ فارسی",
  "site/src/draft_order.Say.discard: Discard": "کنار گذاشتن",
  "site/src/draft_order.Say.in_doubt: The order that was sent may yet be saved. Save again to be sure.": "ترتیبی که فرستاده شد شاید هنوز ذخیره شود. برای اطمینان دوباره ذخیره کنید.",
  "site/src/draft_order.Say.leave_sent: Leaving won't stop the order that was sent from being saved. Leave anyway?": "خارج شدن جلوی ذخیرهٔ ترتیبی را که فرستاده شد نمی‌گیرد. با این حال خارج می‌شوید؟",
  "site/src/draft_order.Say.leave_unsaved: Leave without saving the new order?": "بدون ذخیرهٔ ترتیب تازه خارج می‌شوید؟",
  "site/src/draft_order.Say.order_saved: The order has been saved.": "ترتیب ذخیره شد.",
  "site/src/draft_order.Say.save_order: Save order": "ذخیرهٔ ترتیب",
  "site/src/draft_order.Say.saving: The order is being saved.": "ترتیب در حال ذخیره شدن است.",
  "site/src/draft_order.Say.unsaved: This order isn't saved yet.": "این ترتیب هنوز ذخیره نشده است.",
  "site/src/editions_screen.Say.awaited: {count, plural, one {# of your paintings is} other {# of your paintings are}} waiting for your answer.": "{count, plural, other {# نگارهٔ شما}} در انتظار پاسخ شماست.",
  "site/src/editions_screen.Say.hint: Choose a painting to see its opening at full size.": "نگاره‌ای را برگزینید تا دو صفحه‌اش را بزرگ ببینید.",
  "site/src/editions_screen.Say.review: Review": "بازبینی",
  "site/src/fields.Say.english_name: Name in English": "نام به انگلیسی",
  "site/src/fields.Say.english_title: Title in English": "عنوان به انگلیسی",
  "site/src/fields.Say.persian_name: Name in Persian": "نام به فارسی",
  "site/src/fields.Say.persian_title: Title in Persian": "عنوان به فارسی",
  "site/src/for_printer.Say.download: Download a spreadsheet": "دریافت جدول",
  "site/src/for_printer.Say.draft: This is a draft. Don't send it to the printer until the album is released.": "این پیش‌نویس است. تا مرقع منتشر نشده، آن را به چاپخانه نفرستید.",
  "site/src/for_printer.Say.final: This is the released album, ready for the printer.": "این مرقعِ منتشرشده و آمادهٔ چاپ است.",
  "site/src/history_screen.Say.added: {who} added “{title}”.": "{who} «{title}» را افزود.",
  "site/src/history_screen.Say.approved: {who} approved “{title}”.": "{who} «{title}» را تأیید کرد.",
  "site/src/history_screen.Say.asked_again: Asked again: {titles}": "نیازمند تأیید دوباره: {titles}",
  "site/src/history_screen.Say.began: {who} began the album “{title}”.": "{who} مرقع «{title}» را آغاز کرد.",
  "site/src/history_screen.Say.changed_binding: {who} changed the binding from “{from}” to “{to}”.": "{who} صحافی را از «{from}» به «{to}» تغییر داد.",
  "site/src/history_screen.Say.changed_picture: {who} changed the picture of “{title}”.": "{who} تصویر «{title}» را تغییر داد.",
  "site/src/history_screen.Say.edited: {who} edited “{title}”.": "{who} «{title}» را ویرایش کرد.",
  "site/src/history_screen.Say.gave: {who} gave “{title}” from {from} to {to}.": "{who} «{title}» را از {from} به {to} واگذار کرد.",
  "site/src/history_screen.Say.more: More history": "ادامهٔ تاریخچه",
  "site/src/history_screen.Say.newest: Newest": "تازه‌ترین",
  "site/src/history_screen.Say.older: Older": "قدیمی‌تر",
  "site/src/history_screen.Say.released: {who} released both editions.": "{who} هر دو نسخه را منتشر کرد.",
  "site/src/history_screen.Say.reminded: {who} sent reminders.": "{who} یادآوری فرستاد.",
  "site/src/history_screen.Say.removed: {who} removed “{title}”.": "{who} «{title}» را برداشت.",
  "site/src/history_screen.Say.renamed: {who} renamed the album “{title}”.": "{who} عنوان مرقع را به «{title}» تغییر داد.",
  "site/src/history_screen.Say.reordered: {who} changed the order.": "{who} ترتیب را تغییر داد.",
  "site/src/history_screen.Say.requested_change: {who} asked for a change to “{title}”.": "{who} برای «{title}» درخواست تغییر داد.",
  "site/src/history_screen.Say.took_back: {who} took back their answer for “{title}”.": "{who} پاسخش را برای «{title}» پس گرفت.",
  "site/src/language.Say.quoted: “{title}”": "«{title}»",
  "site/src/layout.Say.account: Your account": "حساب شما",
  "site/src/layout.Say.albums: Albums": "مرقع‌ها",
  "site/src/layout.Say.app_name: An Album in Both Directions": "مرقعی از دو سو",
  "site/src/layout.Say.brand: Both Directions": "از دو سو",
  "site/src/layout.Say.people: People": "اعضا",
  "site/src/layout.Say.sign_out: Sign out": "خروج",
  "site/src/layout.Say.tagline: One album, opened from the right in Persian and from the left in English.": "یک مرقع که به فارسی از راست و به انگلیسی از چپ گشوده می‌شود.",
  "site/src/opening_screen.Say.gone: That painting is no longer in the album.": "آن نگاره دیگر در مرقع نیست.",
  "site/src/opening_screen.Say.next: Next": "بعدی",
  "site/src/opening_screen.Say.pages: Pages {first, number} and {second, number}": "صفحه‌های {first, number} و {second, number}",
  "site/src/opening_screen.Say.previous: Previous": "قبلی",
  "site/src/page_list.Say.blank: Blank": "سفید",
  "site/src/page_list.Say.colophon: Colophon": "انجامه",
  "site/src/page_list.Say.english: English edition": "نسخهٔ انگلیسی",
  "site/src/page_list.Say.english_side: Side in English": "سمت در انگلیسی",
  "site/src/page_list.Say.left: Left": "چپ",
  "site/src/page_list.Say.left_half: Left half of {caption}": "نیمهٔ چپ {caption}",
  "site/src/page_list.Say.page: Page": "صفحه",
  "site/src/page_list.Say.persian: Persian edition": "نسخهٔ فارسی",
  "site/src/page_list.Say.persian_side: Side in Persian": "سمت در فارسی",
  "site/src/page_list.Say.right: Right": "راست",
  "site/src/page_list.Say.right_half: Right half of {caption}": "نیمهٔ راست {caption}",
  "site/src/page_list.Say.title_page: Title page": "صفحهٔ عنوان",
  "site/src/pages_screen.Say.pages: Pages of both editions": "صفحه‌های هر دو نسخه",
  "site/src/painting_forms.Say.add: Add painting": "افزودن نگاره",
  "site/src/painting_forms.Say.choose: Choose…": "برگزینید…",
  "site/src/painting_forms.Say.edit_painting: Edit a painting": "ویرایش نگاره",
  "site/src/painting_forms.Say.new_painting: New painting": "نگارهٔ تازه",
  "site/src/painting_forms.Say.one_page: One page": "یک صفحه",
  "site/src/painting_forms.Say.own_opening: One page, facing a blank": "یک صفحه، روبه‌روی سفید",
  "site/src/painting_forms.Say.painter: Painter": "نگارگر",
  "site/src/painting_forms.Say.save: Save": "ذخیره",
  "site/src/painting_forms.Say.size: Takes up": "اندازه",
  "site/src/painting_forms.Say.two_pages: Two pages": "دو صفحه",
  "site/src/paintings_screen.Say.edit_one: Edit {title}": "ویرایش {title}",
  "site/src/paintings_screen.Say.how_to_move: Drag paintings into order. Nothing changes for the painters until you save.": "نگاره‌ها را بکشید و مرتب کنید. تا ذخیره نکنید، چیزی برای نگارگران تغییر نمی‌کند.",
  "site/src/paintings_screen.Say.none_yet: Add the first painting above. Both editions are laid out as you go.": "نخستین نگاره را در بالا بیفزایید. هر دو نسخه هم‌زمان صفحه‌آرایی می‌شوند.",
  "site/src/paintings_screen.Say.order: Order of the paintings": "ترتیب نگاره‌ها",
  "site/src/paintings_screen.Say.picture_of: Choose a picture of {title}": "انتخاب تصویر برای {title}",
  "site/src/paintings_screen.Say.really_remove: Remove “{title}” from the album?": "«{title}» از مرقع برداشته شود؟",
  "site/src/paintings_screen.Say.released: This album has been released, so it can't be changed.": "این مرقع منتشر شده است و دیگر تغییر نمی‌کند.",
  "site/src/paintings_screen.Say.remove: Remove": "برداشتن",
  "site/src/paintings_screen.Say.remove_one: Remove {title}": "برداشتن {title}",
  "site/src/people_screen.Say.disable: Disable": "غیرفعال کردن",
  "site/src/people_screen.Say.disabled: Disabled": "غیرفعال",
  "site/src/people_screen.Say.enable: Enable": "فعال کردن",
  "site/src/people_screen.Say.heading: People": "اعضا",
  "site/src/people_screen.Say.invitation_sent: The invitation is on its way.": "دعوت‌نامه در راه است.",
  "site/src/people_screen.Say.invite: Invite": "دعوت",
  "site/src/people_screen.Say.invite_heading: Invite a painter": "دعوت از نگارگر",
  "site/src/people_screen.Say.invite_hint: They get a link to choose a password. You can list their paintings straight away.": "پیوندی برای انتخاب گذرواژه دریافت می‌کند. می‌توانید همین حالا نگاره‌هایش را بیفزایید.",
  "site/src/people_screen.Say.invited: Invited": "دعوت‌شده",
  "site/src/people_screen.Say.make_master: Make a master": "تغییر نقش به استاد",
  "site/src/people_screen.Say.make_painter: Make a painter": "تغییر نقش به نگارگر",
  "site/src/people_screen.Say.manage: Manage {email}": "مدیریت {email}",
  "site/src/people_screen.Say.master: Master": "استاد",
  "site/src/people_screen.Say.their_email: Their email": "ایمیل او",
  "site/src/people_screen.Say.withdraw: Withdraw the invitation": "پس گرفتن دعوت",
  "site/src/pictures.Say.add: Add a picture": "افزودن تصویر",
  "site/src/pictures.Say.clear: Remove the picture": "برداشتن تصویر",
  "site/src/pictures.Say.close: Close": "بستن",
  "site/src/pictures.Say.look: Look closely": "دیدن از نزدیک",
  "site/src/pictures.Say.replace: Replace the picture": "جایگزینی تصویر",
  "site/src/pictures.Say.unreadable: That file can't be read as a picture. Choose a JPEG, PNG or WebP.": "این پرونده به صورت تصویر خوانده نمی‌شود. یک JPEG، PNG یا WebP برگزینید.",
  "site/src/reset_screens.Say.back: Back": "بازگشت",
  "site/src/reset_screens.Say.choose: Choose a password": "گذرواژه‌ای برگزینید",
  "site/src/reset_screens.Say.email: Email": "ایمیل",
  "site/src/reset_screens.Say.forgot: Forgot your password?": "گذرواژه را فراموش کرده‌اید؟",
  "site/src/reset_screens.Say.link_sent: If that address has an account, a link is on its way. We send at most one every ten minutes. If your invitation has expired, ask to be invited again.": "اگر این نشانی حسابی داشته باشد، پیوند در راه است. هر ده دقیقه حداکثر یک پیوند می‌فرستیم. اگر دعوت‌نامه‌تان منقضی شده، بخواهید دوباره دعوتتان کنند.",
  "site/src/reset_screens.Say.new_link: Get a new link": "دریافت پیوند تازه",
  "site/src/reset_screens.Say.password: Password": "گذرواژه",
  "site/src/reset_screens.Say.password_set: Your password has been set.": "گذرواژهٔ شما ثبت شد.",
  "site/src/reset_screens.Say.send_link: Send a link": "فرستادن پیوند",
  "site/src/reset_screens.Say.set_password: Set password": "ثبت گذرواژه",
  "site/src/reset_screens.Say.use_it: Sign in with it": "ورود با آن",
  "site/src/sheets_screen.Say.edition: Edition": "نسخه",
  "site/src/sheets_screen.Say.gathering: Gathering": "جزوه",
  "site/src/sheets_screen.Say.gathering_number: Gathering {number, number}": "جزوهٔ {number, number}",
  "site/src/sheets_screen.Say.inside: Inside": "درون",
  "site/src/sheets_screen.Say.left_contents: Left contents": "محتوای چپ",
  "site/src/sheets_screen.Say.left_page: Left page": "صفحهٔ چپ",
  "site/src/sheets_screen.Say.no_sheets: This album is loose leaves, so it has no sheets.": "این مرقع از برگ‌های جدا است، پس ورقی برای تا زدن ندارد.",
  "site/src/sheets_screen.Say.outside: Outside": "بیرون",
  "site/src/sheets_screen.Say.right_contents: Right contents": "محتوای راست",
  "site/src/sheets_screen.Say.right_page: Right page": "صفحهٔ راست",
  "site/src/sheets_screen.Say.sheet: Sheet": "ورق",
  "site/src/sheets_screen.Say.sheet_side: Sheet {number, number} · {side}": "ورق {number, number}، {side}",
  "site/src/sheets_screen.Say.side: Side": "رو",
  "site/src/shelf_screen.Say.awaited: {count, number} waiting for you": "{count, number} نگاره در انتظار شما",
  "site/src/shelf_screen.Say.begin: Begin the album": "آغاز مرقع",
  "site/src/shelf_screen.Say.begin_one: Begin an album, and invite its painters under People.": "مرقعی آغاز کنید و نگارگرانش را از بخش «اعضا» دعوت کنید.",
  "site/src/shelf_screen.Say.heading: Albums": "مرقع‌ها",
  "site/src/shelf_screen.Say.new_album: New album": "مرقع تازه",
  "site/src/shelf_screen.Say.no_paintings: No paintings yet": "هنوز نگاره‌ای ندارد",
  "site/src/shelf_screen.Say.none_yet: The master hasn't begun an album yet.": "استاد هنوز مرقعی آغاز نکرده است.",
  "site/src/sign_in.Say.by_invitation: New to the atelier? Ask the master to invite you.": "تازه به کارگاه آمده‌اید؟ از استاد بخواهید دعوتتان کند.",
  "site/src/sign_in.Say.session_ended: Your session has ended.": "نشست شما پایان یافته است.",
  "site/src/sign_in.Say.sign_in: Sign in": "ورود",
  "site/src/sign_in.Say.sign_in_again: Sign in again": "ورود دوباره",
  "site/src/sign_in.Say.start_over: Start over": "آغاز دوباره",
  "site/src/sign_in.Say.welcome: Welcome": "خوش آمدید",
  "site/src/spread.Say.begins: Gathering {gathering, number} begins on page {page, number}": "آغاز جزوهٔ {gathering, number} در صفحهٔ {page, number}",
  "site/src/spread.Say.inside_cover: Inside cover": "آستر جلد",
  "site/src/spread.Say.left_half: Left half": "نیمهٔ چپ",
  "site/src/spread.Say.middle: Middle of gathering {gathering, number}": "میانهٔ جزوهٔ {gathering, number}",
  "site/src/spread.Say.right_half: Right half": "نیمهٔ راست",
  "site/src/spread.Say.sewing_blank: Blank, added for sewing": "سفید، افزوده برای دوخت",
  "site/src/status.Say.approved: Approved": "تأییدشده",
  "site/src/status.Say.asked_again: Asked again": "نیازمند تأیید دوباره",
  "site/src/status.Say.change_requested: Change requested": "درخواست تغییر",
  "site/src/status.Say.progress: {approved, number} of {total, number} approved": "{approved, number} از {total, number} تأیید شده",
  "site/src/status.Say.released: Released on {date}": "منتشرشده در {date}",
  "site/src/status.Say.waiting: Waiting": "در انتظار",
  "site/src/warnings.Say.ask_again: Ask the painters again?": "دوباره از نگارگران پرسیده شود؟",
  "site/src/warnings.Say.go_ahead: Go ahead": "ادامه",
  "site/src/warnings.Say.losses: {count, plural, one {# painting} other {# paintings}} will have to be approved again: {titles}.": "{count, plural, other {# نگاره}} باید دوباره تأیید شود: {titles}.",
  "site/src/warnings.Say.nothing_lost: No painter will have to answer again.": "هیچ نگارگری لازم نیست دوباره پاسخ دهد.",
  "deps/extra/data_table/data_table.Say.table_ascending: {column}, ascending": "{column}، صعودی",
  "deps/extra/data_table/data_table.Say.table_blank: (blank)": "(خالی)",
  "deps/extra/data_table/data_table.Say.table_clear_filters: Clear filters": "پاک کردن پالایه‌ها",
  "deps/extra/data_table/data_table.Say.table_clear_selection: Clear selection": "لغو انتخاب",
  "deps/extra/data_table/data_table.Say.table_columns: Columns": "ستون‌ها",
  "deps/extra/data_table/data_table.Say.table_descending: {column}, descending": "{column}، نزولی",
  "deps/extra/data_table/data_table.Say.table_filter: Filter by {column}": "پالایش بر پایهٔ {column}",
  "deps/extra/data_table/data_table.Say.table_filter_in_use: Filter by {column} ({count, number})": "پالایش بر پایهٔ {column} ({count, number})",
  "deps/extra/data_table/data_table.Say.table_loading: Loading…": "در حال بارگیری…",
  "deps/extra/data_table/data_table.Say.table_no: No": "خیر",
  "deps/extra/data_table/data_table.Say.table_no_matches: No results": "نتیجه‌ای پیدا نشد",
  "deps/extra/data_table/data_table.Say.table_no_matches_hint: Try other words, or fewer filters.": "واژه‌های دیگر یا پالایه‌های کمتری را بیازمایید.",
  "deps/extra/data_table/data_table.Say.table_no_rows: Nothing here yet": "هنوز چیزی اینجا نیست",
  "deps/extra/data_table/data_table.Say.table_number: {n, number}": "{n, number}",
  "deps/extra/data_table/data_table.Say.table_page_size: Rows per page": "ردیف در هر صفحه",
  "deps/extra/data_table/data_table.Say.table_reset: Reset": "بازنشانی",
  "deps/extra/data_table/data_table.Say.table_resize: Resize {column}": "تغییر اندازهٔ {column}",
  "deps/extra/data_table/data_table.Say.table_search: Search": "جست‌وجو",
  "deps/extra/data_table/data_table.Say.table_select_all: Select all {total, number}": "انتخاب هر {total, number} ردیف",
  "deps/extra/data_table/data_table.Say.table_select_page: Select all rows shown": "انتخاب همهٔ ردیف‌های نمایان",
  "deps/extra/data_table/data_table.Say.table_select_row: Select {row}": "انتخاب {row}",
  "deps/extra/data_table/data_table.Say.table_selected: {count, number} of {total, number} selected": "{count, number} از {total, number} انتخاب شده",
  "deps/extra/data_table/data_table.Say.table_showing: {first, number}–{last, number} of {total, number}": "{first, number} تا {last, number} از {total, number}",
  "deps/extra/data_table/data_table.Say.table_sort: Sort by": "مرتب‌سازی بر پایهٔ",
  "deps/extra/data_table/data_table.Say.table_sort_rank: {column}, sort {rank, number}": "{column}، اولویت {rank, number}",
  "deps/extra/data_table/data_table.Say.table_unsorted: Default order": "ترتیب پیش‌فرض",
  "deps/extra/data_table/data_table.Say.table_yes: Yes": "بله",
  "deps/extra/sortable/sortable.Say.sortable_canceled: Canceled. {row} is back at {at} of {count} in {list}.": "لغو شد. {row} به جای {at} از {count} در {list} برگشت.",
  "deps/extra/sortable/sortable.Say.sortable_dropped: Dropped {row}, {at} of {count} in {list}.": "{row} رها شد، {at} از {count} در {list}.",
  "deps/extra/sortable/sortable.Say.sortable_gone: {row} is no longer in {list}.": "{row} دیگر در {list} نیست.",
  "deps/extra/sortable/sortable.Say.sortable_handle: Move {row}": "جابه‌جایی {row}",
  "deps/extra/sortable/sortable.Say.sortable_lifted: Picked up {row}, {at} of {count} in {list}. The arrow keys move it, Space drops it, and Escape cancels.": "{row} برداشته شد، {at} از {count} در {list}. کلیدهای جهت آن را جابه‌جا می‌کنند، فاصله رهایش می‌کند و Escape لغو می‌کند.",
  "deps/extra/sortable/sortable.Say.sortable_moved: {row} is {at} of {count} in {list}.": "{row} اکنون {at} از {count} در {list} است.",
  "deps/extra/zoomable/buttons.Say.zoom_fit: Show all": "نمایش کامل",
  "deps/extra/zoomable/buttons.Say.zoom_in: Zoom in": "بزرگ‌نمایی",
  "deps/extra/zoomable/buttons.Say.zoom_out: Zoom out": "کوچک‌نمایی",
  "document: An Album in Both Directions": "مرقعی از دو سو",
  "text: (what you haven't saved will be lost)": "(آنچه ذخیره نکرده‌اید از دست می‌رود)",
  "text: A change made by the previous account may or may not have been saved.": "معلوم نیست تغییری که حساب پیشین داد ذخیره شده باشد.",
  "text: A change wasn't kept, because its item has been closed, replaced or removed.": "یک تغییر نگه داشته نشد، چون موردِ آن بسته، جایگزین یا حذف شده است.",
  "text: A file is still uploading, so it may not be included. Continue anyway?": "پرونده‌ای هنوز در حال بارگذاری است و شاید به حساب نیاید. ادامه می‌دهید؟",
  "text: A file is still uploading. Please try again once it has finished.": "پرونده‌ای هنوز در حال بارگذاری است. پس از پایان آن دوباره تلاش کنید.",
  "text: A password has to be 1 to 4,096 bytes.": "گذرواژه باید ۱ تا ۴۰۹۶ بایت باشد.",
  "text: A service that this site needs isn't available. Please try again.": "سرویسی که این سایت نیاز دارد در دسترس نیست. دوباره تلاش کنید.",
  "text: An album can't be released with no paintings.": "مرقعِ بی‌نگاره منتشر نمی‌شود.",
  "text: An album lists paintings of theirs. Remove those first.": "نگاره‌هایی از او در یک مرقع هست. نخست آن‌ها را بردارید.",
  "text: Cancel": "انصراف",
  "text: Choose a JPEG, PNG or WebP picture.": "یک تصویر JPEG، PNG یا WebP برگزینید.",
  "text: Choose a painter who belongs to the atelier.": "نگارگری از اعضای کارگاه برگزینید.",
  "text: Choose one of the options.": "یکی از گزینه‌ها را برگزینید.",
  "text: Choose up to 1 file.": "حداکثر یک پرونده برگزینید.",
  "text: Choose up to {count} files.": "حداکثر {count} پرونده برگزینید.",
  "text: Dismiss": "بستن",
  "text: Done": "انجام شد",
  "text: Enter the year in full.": "سال را کامل وارد کنید.",
  "text: Enter this in English, in up to 100 characters.": "این را به انگلیسی و در حداکثر ۱۰۰ نویسه بنویسید.",
  "text: It will keep trying.": "تلاش ادامه دارد.",
  "text: Keep mine": "نوشتهٔ من بماند",
  "text: Keep this to 100 characters.": "حداکثر ۱۰۰ نویسه بنویسید.",
  "text: Notifications": "اعلان‌ها",
  "text: OK": "باشد",
  "text: Only a painting's own painter can answer for it.": "تنها نگارگرِ هر نگاره می‌تواند دربارهٔ آن پاسخ دهد.",
  "text: Part of it may have been done, so please check.": "شاید بخشی از آن انجام شده باشد؛ لطفاً بررسی کنید.",
  "text: Part of this form may not have loaded. Continue anyway?": "شاید بخشی از این فرم بارگیری نشده باشد. ادامه می‌دهید؟",
  "text: Please sign in.": "لطفاً وارد شوید.",
  "text: Reload": "بارگیری دوباره",
  "text: Remove": "برداشتن",
  "text: Say what you'd like changed, in up to 1,000 characters.": "تغییری را که می‌خواهید در حداکثر ۱۰۰۰ نویسه بنویسید.",
  "text: Sign in again first.": "نخست دوباره وارد شوید.",
  "text: Signing out. Please keep this page open while your changes are sent.": "در حال خروج. تا فرستاده شدن تغییرهایتان این صفحه را باز نگه دارید.",
  "text: Some changes haven't been saved. Sign out anyway?": "برخی تغییرها ذخیره نشده‌اند. با این حال خارج می‌شوید؟",
  "text: Some of what you typed was missed while the form was busy. Please check the form before you send it.": "بخشی از نوشته‌تان هنگام مشغول بودن فرم ثبت نشد. پیش از فرستادن، فرم را بررسی کنید.",
  "text: Something wasn't saved, because you were being signed in or out. Please try again.": "چیزی ذخیره نشد، چون در حال ورود یا خروج بودید. دوباره تلاش کنید.",
  "text: Something went wrong.": "مشکلی پیش آمد.",
  "text: That account has been disabled.": "این حساب غیرفعال شده است.",
  "text: That account needs a code to sign in, and this page can't take one.": "ورود به این حساب کد می‌خواهد و این صفحه کد نمی‌پذیرد.",
  "text: That changed just as you pressed it, so nothing was done. Please check it and press again.": "درست هنگام کلیک شما تغییر کرد و کاری انجام نشد. بررسی کنید و دوباره بزنید.",
  "text: That didn't get through, and wasn't saved. Please try again.": "درخواست نرسید و ذخیره نشد. دوباره تلاش کنید.",
  "text: That didn't go through, because this has changed since you saw it. Please check it and try again.": "انجام نشد، چون از وقتی آن را دیدید تغییر کرده است. بررسی و دوباره تلاش کنید.",
  "text: That email address already has an account. If it's yours, sign in.": "این نشانی ایمیل از پیش حساب دارد. اگر از آنِ شماست، وارد شوید.",
  "text: That isn't a valid email address.": "این نشانی ایمیل معتبر نیست.",
  "text: That isn't a valid name or email address.": "این نام یا نشانی ایمیل معتبر نیست.",
  "text: That isn't your current password.": "این گذرواژهٔ کنونی شما نیست.",
  "text: That isn't your password.": "این گذرواژهٔ شما نیست.",
  "text: That name is taken. Please choose another.": "این نام را کس دیگری دارد. نام دیگری برگزینید.",
  "text: That name or email address already has an account.": "این نام یا نشانی ایمیل از پیش حساب دارد.",
  "text: That name or email address already has an account. If it's yours, sign in.": "این نام یا نشانی ایمیل از پیش حساب دارد. اگر از آنِ شماست، وارد شوید.",
  "text: That painting is no longer in the album.": "آن نگاره دیگر در مرقع نیست.",
  "text: That password is too common.": "این گذرواژه بیش از اندازه رایج است.",
  "text: That was saved, but the server's reply was lost. Please reload the page.": "ذخیره شد، اما پاسخ سرور نرسید. صفحه را دوباره بارگیری کنید.",
  "text: That was saved, but this page couldn't be brought up to date. {reason}": "ذخیره شد، اما این صفحه به‌روز نشد. {reason}",
  "text: That was saved, but this page is out of date. Please reload it.": "ذخیره شد، اما این صفحه قدیمی است. آن را دوباره بارگیری کنید.",
  "text: That was the same as your earlier try, so it's been saved only once.": "این همان تلاش پیشین شما بود، پس تنها یک بار ذخیره شد.",
  "text: That wasn't saved, because the server can't be reached. Please try again.": "ذخیره نشد، چون سرور در دسترس نیست. دوباره تلاش کنید.",
  "text: That wasn't saved, because this has changed since you opened it. Please check it and try again.": "ذخیره نشد، چون از وقتی بازش کردید تغییر کرده است. بررسی و دوباره تلاش کنید.",
  "text: That would undo an answer that you weren't warned of. Please try again.": "این کار پاسخی را باطل می‌کند که دربارهٔ آن به شما هشدار داده نشده بود. دوباره تلاش کنید.",
  "text: The album can't be released until every painting is approved.": "تا همهٔ نگاره‌ها تأیید نشوند، مرقع منتشر نمی‌شود.",
  "text: The change that this page was checking on was saved after all.": "تغییری که این صفحه پیگیرش بود سرانجام ذخیره شد.",
  "text: The form was busy, so it didn't take what you typed: “{text}”": "فرم مشغول بود و نوشتهٔ شما را نگرفت: «{text}»",
  "text: The form was busy, so your last press didn't count.": "فرم مشغول بود و آخرین کلیک شما به حساب نیامد.",
  "text: The new order has to have each of the album's paintings once.": "هر نگارهٔ مرقع باید درست یک بار در ترتیب تازه بیاید.",
  "text: The password is too long. It can be at most {count} bytes.": "گذرواژه بلند است. حداکثر می‌تواند {count} بایت باشد.",
  "text: The password is too long. It can have at most {count} characters.": "گذرواژه بلند است. حداکثر می‌تواند {count} نویسه داشته باشد.",
  "text: The password is too short. It needs at least {count} characters.": "گذرواژه کوتاه است. دست‌کم {count} نویسه لازم دارد.",
  "text: The server can't be reached. Please try again.": "سرور در دسترس نیست. دوباره تلاش کنید.",
  "text: The server didn't answer. Please try again.": "سرور پاسخ نداد. دوباره تلاش کنید.",
  "text: The server isn't answering, so your change may not have been saved. This page will keep checking.": "سرور پاسخ نمی‌دهد و شاید تغییر شما ذخیره نشده باشد. این صفحه به بررسی ادامه می‌دهد.",
  "text: The server refused that.": "سرور این درخواست را نپذیرفت.",
  "text: The server refused to sign you out, so you may still be signed in.": "سرور خروج را نپذیرفت و شاید هنوز وارد حساب باشید.",
  "text: There have been too many attempts. Try again later.": "شمار تلاش‌ها زیاد بوده است. بعداً دوباره تلاش کنید.",
  "text: There have been too many tries. Please wait a while, and try again.": "شمار تلاش‌ها زیاد بوده است. کمی صبر و دوباره تلاش کنید.",
  "text: There's no such album. It may have been deleted.": "چنین مرقعی نیست. شاید حذف شده باشد.",
  "text: There's nobody left to remind.": "کسی برای یادآوری نمانده است.",
  "text: There's nothing at this address.": "در این نشانی چیزی نیست.",
  "text: This account has changed since you saw it. Please look at it again.": "این حساب از وقتی آن را دیدید تغییر کرده است. لطفاً دوباره نگاه کنید.",
  "text: This album has been released, so it can't be changed.": "این مرقع منتشر شده است و دیگر تغییر نمی‌کند.",
  "text: This album is full.": "این مرقع پر است.",
  "text: This browser is too old for this page, so parts of it may not work.": "این مرورگر برای این صفحه قدیمی است و شاید بخش‌هایی کار نکند.",
  "text: This changed to “{text}” while you were editing.": "هنگام ویرایش شما، این مورد به «{text}» تغییر کرد.",
  "text: This changed while you were editing.": "این مورد هنگام ویرایش شما تغییر کرد.",
  "text: This form hasn't finished loading. Please try again.": "بارگیری این فرم تمام نشده است. دوباره تلاش کنید.",
  "text: This is required.": "این مورد لازم است.",
  "text: This isn't valid.": "این مقدار معتبر نیست.",
  "text: This link has been used or has expired.": "این پیوند به کار رفته یا منقضی شده است.",
  "text: This may or may not have been saved. Please check.": "معلوم نیست ذخیره شده باشد. لطفاً بررسی کنید.",
  "text: This page changed as it loaded, so nothing was done. Please try again.": "این صفحه هنگام بارگیری تغییر کرد و کاری انجام نشد. دوباره تلاش کنید.",
  "text: This page changed before you could answer “{text}”": "پیش از آنکه به «{text}» پاسخ دهید، این صفحه تغییر کرد",
  "text: This page couldn't be brought up to date. It will keep trying.": "این صفحه به‌روز نشد. تلاش ادامه دارد.",
  "text: This page did not load fully.": "این صفحه کامل بارگیری نشد.",
  "text: This page has changed, and your text may not have been saved. You had typed: “{text}”": "این صفحه تغییر کرده و شاید نوشته‌تان ذخیره نشده باشد. نوشته بودید: «{text}»",
  "text: This page is out of date. Please reload it.": "این صفحه قدیمی است. آن را دوباره بارگیری کنید.",
  "text: This painting's picture has changed since you saw it. Please try again.": "تصویر این نگاره از وقتی آن را دیدید تغییر کرده است. دوباره تلاش کنید.",
  "text: This placement has changed since you saw it. Please look at it again.": "جای این نگاره از وقتی آن را دیدید تغییر کرده است. لطفاً دوباره نگاه کنید.",
  "text: This site can't send email yet.": "این سایت هنوز نمی‌تواند ایمیل بفرستد.",
  "text: This site has no room to save that. Please try again later.": "این سایت جایی برای ذخیرهٔ آن ندارد. بعداً دوباره تلاش کنید.",
  "text: Those details don't match an account.": "این مشخصات با هیچ حسابی جور نیست.",
  "text: Try again": "تلاش دوباره",
  "text: Use theirs": "نوشتهٔ او بماند",
  "text: Waiting for the server. Please keep this page open.": "در انتظار سرور. این صفحه را باز نگه دارید.",
  "text: What you had typed here has been put back.": "آنچه اینجا نوشته بودید بازگردانده شد.",
  "text: You don't have enough storage left for that.": "فضای ذخیرهٔ کافی برای آن ندارید.",
  "text: You sign in with your organization's account, so you can't add another way to sign in.": "شما با حساب سازمانتان وارد می‌شوید و نمی‌توانید راه ورود دیگری بیفزایید.",
  "text: You're signed in now. Please try again.": "اکنون وارد شده‌اید. دوباره تلاش کنید.",
  "text: You're signed out on this device. Waiting for the server.": "در این دستگاه خارج شده‌اید. در انتظار سرور.",
  "text: Your earlier try may have been saved, so this one wasn't sent. Please check, and try again if you still need to.": "شاید تلاش پیشین شما ذخیره شده باشد، پس این یکی فرستاده نشد. بررسی کنید و اگر لازم بود دوباره تلاش کنید.",
  "text: Your earlier try was saved, so this one wasn't sent. Please check.": "تلاش پیشین شما ذخیره شده بود، پس این یکی فرستاده نشد. لطفاً بررسی کنید.",
  "text: Your last change may not have been saved before you left. Please check.": "شاید آخرین تغییرتان پیش از رفتن ذخیره نشده باشد. لطفاً بررسی کنید.",
  "text: Your last change wasn't saved before you left.": "آخرین تغییرتان پیش از رفتن ذخیره نشد.",
  "text: {count} bytes": "{count} بایت",
  "text: {name} has changed, or can't be read. Please choose it again.": "{name} تغییر کرده یا خوانده نمی‌شود. دوباره آن را برگزینید.",
  "text: {name} is too large. A file can be up to {size}.": "{name} بیش از اندازه بزرگ است. هر پرونده حداکثر می‌تواند {size} باشد.",
  "text: {reason} An earlier try may have been saved, so please check.": "{reason} شاید تلاش پیشین ذخیره شده باشد؛ لطفاً بررسی کنید."
}
