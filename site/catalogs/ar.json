{
  "deps/extra/data_table/data_table.Say.table_search: Search": "بحث",
  "deps/extra/data_table/data_table.Say.table_filter: Filter by {column}": "تصفية حسب {column}",
  "deps/extra/data_table/data_table.Say.table_filter_in_use: Filter by {column} ({count, number})": "تصفية حسب {column} ({count, number})",
  "deps/extra/data_table/data_table.Say.table_yes: Yes": "نعم",
  "deps/extra/data_table/data_table.Say.table_no: No": "لا",
  "deps/extra/data_table/data_table.Say.table_number: {n, number}": "{n, number}",
  "deps/extra/data_table/data_table.Say.table_reset: Reset": "إعادة الضبط",
  "deps/extra/data_table/data_table.Say.table_columns: Columns": "الأعمدة",
  "deps/extra/data_table/data_table.Say.table_resize: Resize {column}": "تغيير عرض {column}",
  "deps/extra/data_table/data_table.Say.table_sort: Sort by": "ترتيب حسب",
  "deps/extra/data_table/data_table.Say.table_unsorted: Default order": "الترتيب المعتاد",
  "deps/extra/data_table/data_table.Say.table_ascending: {column}, ascending": "{column}، تصاعديًا",
  "deps/extra/data_table/data_table.Say.table_descending: {column}, descending": "{column}، تنازليًا",
  "deps/extra/data_table/data_table.Say.table_sort_rank: {column}, sort {rank, number}": "{column}، الترتيب {rank, number}",
  "deps/extra/data_table/data_table.Say.table_blank: (blank)": "(فارغ)",
  "deps/extra/data_table/data_table.Say.table_loading: Loading…": "جارٍ التحميل…",
  "deps/extra/data_table/data_table.Say.table_no_rows: Nothing here yet": "لا شيء هنا بعد",
  "deps/extra/data_table/data_table.Say.table_no_matches: No results": "لا نتائج",
  "deps/extra/data_table/data_table.Say.table_no_matches_hint: Try other words, or fewer filters.": "يمكن تجربة كلمات أخرى أو تصفية أقل.",
  "deps/extra/data_table/data_table.Say.table_clear_filters: Clear filters": "مسح التصفية",
  "deps/extra/data_table/data_table.Say.table_select_row: Select {row}": "تحديد {row}",
  "deps/extra/data_table/data_table.Say.table_select_page: Select all rows shown": "تحديد كل الصفوف الظاهرة",
  "deps/extra/data_table/data_table.Say.table_select_all: Select all {total, number}": "تحديد الكل ({total, number})",
  "deps/extra/data_table/data_table.Say.table_selected: {count, number} of {total, number} selected": "المحدد {count, number} من {total, number}",
  "deps/extra/data_table/data_table.Say.table_clear_selection: Clear selection": "إلغاء التحديد",
  "deps/extra/data_table/data_table.Say.table_showing: {first, number}–{last, number} of {total, number}": "{first, number}–{last, number} من {total, number}",
  "deps/extra/data_table/data_table.Say.table_page_size: Rows per page": "الصفوف في الصفحة",
  "deps/extra/data_table/pagination.Say.pagination_pages: Pages": "الصفحات",
  "deps/extra/data_table/pagination.Say.pagination_page: Page {page, number}": "الصفحة {page, number}",
  "deps/extra/data_table/pagination.Say.pagination_number: {page, number}": "{page, number}",
  "deps/extra/data_table/pagination.Say.pagination_previous: Previous page": "الصفحة السابقة",
  "deps/extra/data_table/pagination.Say.pagination_next: Next page": "الصفحة التالية",
  "site/src/figures_card.Say.liters: {count, number} L": "{count, number} لتر",
  "site/src/figures_card.Say.source: {role, select, customer {Estimated by the customer} plumber {Corrected by a plumber} other {Corrected by the dispatcher}} on {day}.": "{role, select, customer {قدّرها الزبون} plumber {صحّحتها سبّاكة} other {صحّحتها المنسّقة}} يوم {day}.",
  "site/src/figures_card.Say.delivered: A tanker's water was added on {day}.": "أُضيف ماء من صهريج يوم {day}.",
  "site/src/figures_card.Say.refilled: We count on the tank having filled on {day}.": "نفترض أن الخزان امتلأ يوم {day}.",
  "site/src/history_list.Say.planned: Visit planned for {day}": "حُدّدت الزيارة يوم {day}",
  "site/src/history_list.Say.rebooked: Booking changed to {liters, plural, one {# liter} other {# liters}} on {day}": "عُدّل الحجز إلى يوم {day}: {liters, plural, one {لتر واحد} two {لتران} few {# لترات} many {# لترًا} other {# لتر}}",
  "site/src/history_list.Say.unbooked: Booking canceled: {liters, plural, one {# liter} other {# liters}} on {day}": "أُلغي حجز يوم {day}: {liters, plural, one {لتر واحد} two {لتران} few {# لترات} many {# لترًا} other {# لتر}}",
  "site/src/history_list.Say.delivered: {liters, plural, one {# liter} other {# liters}} delivered": "وصل من الصهريج {liters, plural, one {لتر واحد} two {لتران} few {# لترات} many {# لترًا} other {# لتر}}",
  "site/src/history_list.Say.figures: {left, number} of {size, number} liters left, using {used, number} and losing {lost, number} a day": "المتبقي {left, number} من {size, number} لتر، والاستهلاك {used, number} والفاقد {lost, number} يوميًا",
  "site/src/job_bar.Say.choice: {day}: {count, plural, =0 {no dry days} one {# dry day} other {# dry days}}": "{day}: {count, plural, =0 {الماء يكفي} one {يوم واحد بلا ماء} two {يومان بلا ماء} few {# أيام بلا ماء} many {# يومًا بلا ماء} other {# يوم بلا ماء}}",
  "site/src/outlook.Say.left_now: About {liters, number} liters in the tank today": "نحو {liters, number} لتر في الخزان اليوم",
  "site/src/outlook.Say.turn_ends: This turn of water ends on {day}, so we count on a full tank the morning after.": "ينتهي دور المياه الحالي يوم {day}، لذا نفترض أن الخزان ممتلئ صباح اليوم التالي.",
  "site/src/outlook.Say.repair_by: A repair by {day} prevents every dry day.": "الإصلاح في موعد أقصاه {day} يمنع انقطاع الماء تمامًا.",
  "site/src/outlook.Say.still_helps: Until {day}, one still saves at least a day.": "وحتى {day} يظل الإصلاح يوفّر ماء يوم على الأقل.",
  "site/src/outlook.Say.stop_now: Every hour counts. Stopping the leak now, even by closing a valve, would leave {count, plural, =0 {no dry days} one {# dry day} other {# dry days}}.": "كل ساعة مهمة. النتيجة إن أُوقف التسريب الآن، ولو بإغلاق المحبس: {count, plural, =0 {الماء يكفي} one {يوم واحد بلا ماء} two {يومان بلا ماء} few {# أيام بلا ماء} many {# يومًا بلا ماء} other {# يوم بلا ماء}}.",
  "site/src/outlook.Say.if_repaired: If repaired on {day}": "إن أُصلح يوم {day}",
  "site/src/people_screen.Say.change: Change {email}": "تعديل {email}",
  "site/src/people_screen.Say.make: {role, select, customer {Make a customer} plumber {Make a plumber} other {Make a dispatcher}}": "{role, select, customer {تحويل إلى زبون} plumber {تعيين سبّاكة} other {تعيين منسّقة}}",
  "site/src/queue_screen.Say.saves: {count, plural, one {Going now saves # day} other {Going now saves # days}}": "{count, plural, one {الذهاب الآن يوفّر يومًا} two {الذهاب الآن يوفّر يومين} few {الذهاب الآن يوفّر # أيام} many {الذهاب الآن يوفّر # يومًا} other {الذهاب الآن يوفّر # يوم}}",
  "site/src/queue_screen.Say.late: {day} (late)": "{day} (متأخر)",
  "site/src/progress.Say.place: Number {number, number} in the queue": "رقم {number, number} في الدور",
  "site/src/progress.Say.visit_costs: Waiting until then costs {count, plural, one {# dry day} other {# dry days}}": "ثمن الانتظار حتى ذلك الموعد: {count, plural, one {يوم واحد بلا ماء} two {يومان بلا ماء} few {# أيام بلا ماء} many {# يومًا بلا ماء} other {# يوم بلا ماء}}",
  "site/src/booking_lines.Say.leaves_none: Leaves no dry day": "لا يبقى معه أي يوم بلا ماء",
  "site/src/booking_lines.Say.leaves: Leaves {count, plural, one {# dry day} other {# dry days}}, from <date>{day}</date>": "يبقى معه {count, plural, one {يوم واحد بلا ماء} two {يومان بلا ماء} few {# أيام بلا ماء} many {# يومًا بلا ماء} other {# يوم بلا ماء}}، بدءًا من <date>{day}</date>",
  "site/src/tank_gauge.Say.level: {left, number} of {size, number} liters": "{left, number} من {size, number} لتر",
  "site/src/words.Say.date: {weekday}, {date}": "{weekday} {date}",
  "site/src/words.Say.how_often: {weeks, plural, one {Every week} other {Every # weeks}}": "{weeks, plural, one {كل أسبوع} two {كل أسبوعين} few {كل # أسابيع} many {كل # أسبوعًا} other {كل # أسبوع}}",
  "site/src/words.Say.rota: {weeks, plural, one {Every {days}} other {{days}, every # weeks}}": "{weeks, plural, one {{days} من كل أسبوع} two {{days} كل أسبوعين} few {{days} كل # أسابيع} many {{days} كل # أسبوعًا} other {{days} كل # أسبوع}}",
  "site/src/words.Say.dry_days: {count, plural, =0 {No dry days} one {# dry day} other {# dry days}}": "{count, plural, =0 {الماء يكفي} one {يوم واحد بلا ماء} two {يومان بلا ماء} few {# أيام بلا ماء} many {# يومًا بلا ماء} other {# يوم بلا ماء}}",
  "site/src/words.Say.request_number: Request {number}": "الطلب {number}",
  "site/src/words.Say.has_job: {plumber} has the job": "تولّت {plumber} المهمة",
  "site/src/words.Say.is_coming: {plumber} plans to come on {day}": "تنوي {plumber} الحضور يوم {day}",
  "site/src/words.Say.was_due: {plumber} was due on {day}": "كان موعد {plumber} يوم {day}",
  "site/src/words.Say.load: {liters, plural, one {# liter} other {# liters}} by <date>{day}</date>, lasting through <date>{last_day}</date>": "{liters, plural, one {لتر واحد} two {لتران} few {# لترات} many {# لترًا} other {# لتر}} في موعد أقصاه <date>{day}</date>، بما يكفي حتى نهاية <date>{last_day}</date>",
  "site/src/words.Say.booked: {liters, plural, one {# liter} other {# liters}} booked for <date>{day}</date>": "حُجز صهريج يوم <date>{day}</date>: {liters, plural, one {لتر واحد} two {لتران} few {# لترات} many {# لترًا} other {# لتر}}",
  "document: Before the Tank Runs Dry": "قبل أن يفرغ الخزان",
  "text: Keep mine": "إبقاء تعديلي",
  "text: Use theirs": "اعتماد تعديلهم",
  "text: This changed while you were editing.": "تغيّر هذا أثناء تعديلك.",
  "text: This isn't valid.": "هذه القيمة غير صالحة.",
  "text: Enter a whole number.": "يُرجى إدخال عدد صحيح.",
  "text: Enter a date.": "يُرجى إدخال تاريخ.",
  "text: Choose one of the options.": "يُرجى تحديد أحد الخيارات.",
  "text: Part of this form may not have loaded. Continue anyway?": "ربما لم يُحمَّل جزء من النموذج. هل نتابع؟",
  "text: This form hasn't finished loading. Please try again.": "لم يكتمل تحميل النموذج. يُرجى المحاولة مجددًا.",
  "text: This page changed before you could answer “{text}”": "تغيّرت الصفحة قبل الإجابة عن «{text}»",
  "text: Signing out. Please keep this page open while your changes are sent.": "جارٍ تسجيل الخروج. يُرجى إبقاء الصفحة مفتوحة حتى تُرسل تعديلاتك.",
  "text: You're signed out on this device. Waiting for the server.": "سُجّل خروجك على هذا الجهاز. بانتظار الخادم.",
  "text: There's nothing at this address.": "لا توجد صفحة على هذا الرابط.",
  "text: That wasn't saved, because the server can't be reached. Please try again.": "لم يُحفظ ذلك لتعذّر الوصول إلى الخادم. يُرجى المحاولة مجددًا.",
  "text: Something wasn't saved, because you were being signed in or out. Please try again.": "لم يُحفظ أحد التعديلات بسبب تسجيل الدخول أو الخروج. يُرجى المحاولة مجددًا.",
  "text: {reason} An earlier try may have been saved, so please check.": "{reason} ربما حُفظت محاولة سابقة، فيُرجى التحقق.",
  "text: Part of it may have been done, so please check.": "ربما نُفّذ جزء منه، فيُرجى التحقق.",
  "text: That wasn't saved, because this has changed since you opened it. Please check it and try again.": "لم يُحفظ ذلك لأنه تغيّر منذ فتحه. يُرجى مراجعته والمحاولة مجددًا.",
  "text: A change wasn't kept, because its item has been closed, replaced or removed.": "لم يُحفظ أحد التعديلات لأن عنصره أُغلق أو استُبدل أو حُذف.",
  "text: Waiting for the server. Please keep this page open.": "بانتظار الخادم. يُرجى إبقاء الصفحة مفتوحة.",
  "text: This page couldn't be brought up to date. It will keep trying.": "تعذّر تحديث الصفحة. ستستمر المحاولة.",
  "text: It will keep trying.": "ستستمر المحاولة.",
  "text: That was saved, but this page couldn't be brought up to date. {reason}": "تم الحفظ، لكن تعذّر تحديث الصفحة. {reason}",
  "text: A change made by the previous account may or may not have been saved.": "لا نعرف إن حُفظ تعديل أجراه الحساب السابق.",
  "text: Your last change may not have been saved before you left. Please check.": "ربما لم يُحفظ آخر تعديل قبل مغادرتك. يُرجى التحقق.",
  "text: Your last change wasn't saved before you left.": "لم يُحفظ آخر تعديل قبل مغادرتك.",
  "text: There have been too many tries. Please wait a while, and try again.": "المحاولات كثيرة. يُرجى الانتظار قليلًا ثم المحاولة مجددًا.",
  "text: Your earlier try was saved, so this one wasn't sent. Please check.": "حُفظت محاولتك السابقة، فلم تُرسل هذه. يُرجى التحقق.",
  "text: Your earlier try may have been saved, so this one wasn't sent. Please check, and try again if you still need to.": "ربما حُفظت محاولتك السابقة، فلم تُرسل هذه. يُرجى التحقق والمحاولة مجددًا عند الحاجة.",
  "text: That didn't get through, and wasn't saved. Please try again.": "لم يصل ذلك ولم يُحفظ. يُرجى المحاولة مجددًا.",
  "text: This page is out of date. Please reload it.": "هذه الصفحة قديمة. يُرجى إعادة تحميلها.",
  "text: That was saved, but this page is out of date. Please reload it.": "تم الحفظ، لكن الصفحة قديمة. يُرجى إعادة تحميلها.",
  "text: That was saved, but the server's reply was lost. Please reload the page.": "تم الحفظ، لكن ردّ الخادم فُقد. يُرجى إعادة تحميل الصفحة.",
  "text: The server isn't answering, so your change may not have been saved. This page will keep checking.": "الخادم لا يجيب، فربما لم يُحفظ تعديلك. ستواصل الصفحة التحقق.",
  "text: The change that this page was checking on was saved after all.": "تبيّن أن التعديل الذي كانت الصفحة تتحقق منه قد حُفظ.",
  "text: That was the same as your earlier try, so it's been saved only once.": "هذه المحاولة مطابقة لسابقتها، فحُفظت مرة واحدة.",
  "text: The server refused to sign you out, so you may still be signed in.": "رفض الخادم تسجيل الخروج، فربما ما زال حسابك مفتوحًا.",
  "text: The server didn't answer. Please try again.": "لم يُجب الخادم. يُرجى المحاولة مجددًا.",
  "text: You're signed in now. Please try again.": "تم تسجيل دخولك. يُرجى المحاولة مجددًا.",
  "text: Done": "تم",
  "text: Dismiss": "إغلاق",
  "text: Some changes haven't been saved. Sign out anyway?": "بعض التعديلات لم تُحفظ. هل نسجّل الخروج رغم ذلك؟",
  "text: This page has changed, and your text may not have been saved. You had typed: “{text}”": "تغيّرت الصفحة وربما لم يُحفظ نصك، وهو: «{text}»",
  "text: Enter the year in full.": "يُرجى إدخال السنة كاملة.",
  "text: That could be two numbers. Write {whole} or {decimal}.": "يحتمل هذا عددين. يُرجى كتابة {whole} أو {decimal}.",
  "text: This changed to “{text}” while you were editing.": "تغيّر هذا إلى «{text}» أثناء تعديلك.",
  "text: This page changed as it loaded, so nothing was done. Please try again.": "تغيّرت الصفحة أثناء تحميلها فلم يُنفَّذ شيء. يُرجى المحاولة مجددًا.",
  "text: Some of what you typed was missed while the form was busy. Please check the form before you send it.": "فات النموذجَ بعض ما كُتب أثناء انشغاله. يُرجى مراجعته قبل الإرسال.",
  "text: The form was busy, so it didn't take what you typed: “{text}”": "كان النموذج مشغولًا فلم يستقبل ما كُتب: «{text}»",
  "text: The form was busy, so your last press didn't count.": "كان النموذج مشغولًا فلم تُحتسب الضغطة الأخيرة.",
  "text: This is required.": "هذا الحقل مطلوب.",
  "text: That changed just as you pressed it, so nothing was done. Please check it and press again.": "تغيّر ذلك لحظة الضغط فلم يُنفَّذ شيء. يُرجى مراجعته والضغط مجددًا.",
  "text: Please sign in.": "يُرجى تسجيل الدخول.",
  "text: The server refused that.": "رفض الخادم ذلك.",
  "text: Something went wrong.": "حدث خطأ.",
  "text: The server can't be reached. Please try again.": "تعذّر الوصول إلى الخادم. يُرجى المحاولة مجددًا.",
  "text: This may or may not have been saved. Please check.": "لا نعرف إن حُفظ هذا. يُرجى التحقق.",
  "text: This page did not load fully.": "لم يكتمل تحميل الصفحة.",
  "text: Reload": "إعادة التحميل",
  "text: (what you haven't saved will be lost)": "(سيضيع ما لم يُحفظ)",
  "text: What you had typed here has been put back.": "أُعيد ما كان مكتوبًا هنا.",
  "text: Enter a phone number of up to 30 characters.": "يُرجى إدخال رقم هاتف لا يتجاوز 30 خانة.",
  "text: Enter an address of up to 300 characters.": "يُرجى إدخال عنوان لا يتجاوز 300 حرف.",
  "text: Enter a name of up to 100 characters.": "يُرجى إدخال اسم لا يتجاوز 100 حرف.",
  "text: Keep the note to 1,000 characters.": "يجب ألا تتجاوز الملاحظة 1000 حرف.",
  "text: Choose from one to four weeks.": "يُرجى الاختيار من أسبوع إلى أربعة أسابيع.",
  "text: Choose at least one day.": "يُرجى اختيار يوم واحد على الأقل.",
  "text: The water left can't be more than the tank holds.": "لا يمكن أن يزيد الماء المتبقي على سعة الخزان.",
  "text: Enter from 1 to 100,000 liters.": "يُرجى إدخال كمية من 1 إلى 100,000 لتر.",
  "text: Enter from 0 to 100,000 liters.": "يُرجى إدخال كمية من 0 إلى 100,000 لتر.",
  "text: Your name has been changed.": "تم تغيير اسمك.",
  "text: Name": "الاسم",
  "text: Change name": "تغيير الاسم",
  "text: To change your name, ask the dispatcher.": "لتغيير اسمكِ، اطلبي ذلك من المنسّقة.",
  "text: Your account": "حسابك",
  "text: Sign out": "تسجيل الخروج",
  "text: Current password": "كلمة المرور الحالية",
  "text: New password": "كلمة المرور الجديدة",
  "text: Change password": "تغيير كلمة المرور",
  "text: Your password has been changed.": "تم تغيير كلمة المرور.",
  "text: Go to the first page": "إلى الصفحة الأولى",
  "text: The home": "البيت",
  "text: Change the details": "تعديل البيانات",
  "text: Only the customer, the dispatcher and the plumber who has the job can see the address and phone number.": "لا يرى العنوان ورقم الهاتف إلا الزبون والمنسّقة والسبّاكة التي تتولى المهمة.",
  "text: Contact details": "بيانات التواصل",
  "text: Who to ask for": "عمّن نسأل",
  "text: Phone": "الهاتف",
  "text: Address": "العنوان",
  "text: The street, building and floor, and a landmark.": "الشارع والبناية والطابق وأقرب مَعلم.",
  "text: Anything else the plumber should know": "أي شيء آخر يفيد السبّاكة",
  "text: Tank size (liters)": "سعة الخزان (لتر)",
  "text: A cubic meter is 1,000 liters. Add up all the tanks.": "المتر المكعب 1000 لتر. تُجمع سعة كل الخزانات.",
  "text: Water left (liters)": "الماء المتبقي (لتر)",
  "text: Lift the lid, or knock down the side to find the level.": "يُعرف المستوى برفع الغطاء أو بالطرق على جانب الخزان.",
  "text: Daily use (liters)": "الاستهلاك اليومي (لتر)",
  "text: About 80 for each person in the home.": "نحو 80 لكل فرد في البيت.",
  "text: Daily loss (liters)": "الفاقد اليومي (لتر)",
  "text: A drip is about 20, a trickle 200, a stream 700.": "التنقيط نحو 20، والخيط الرفيع 200، والجريان 700.",
  "text: Today's water has been and gone": "وصلت مياه اليوم وانقطعت",
  "text: If so, give the water that's in the tank now.": "في هذه الحالة يُرجى إدخال كمية الماء الموجودة في الخزان الآن.",
  "text: “Today's water has been and gone” was checked.": "حُدّد خيار «وصلت مياه اليوم وانقطعت».",
  "text: The figures": "الأرقام",
  "text: Correct the figures": "تصحيح الأرقام",
  "text: Water left": "الماء المتبقي",
  "text: Daily use": "الاستهلاك اليومي",
  "text: Daily loss": "الفاقد اليومي",
  "text: Tank size": "سعة الخزان",
  "text: Today's figures": "أرقام اليوم",
  "text: History": "سجل الطلب",
  "text: The customer": "الزبون",
  "text: Leak reported": "أُبلغ عن التسريب",
  "text: Figures corrected": "صُحّحت الأرقام",
  "text: Contact details changed": "عُدّلت بيانات التواصل",
  "text: Job taken": "استُلمت المهمة",
  "text: Put back in the queue": "أُعيد إلى الدور",
  "text: Repaired": "تم الإصلاح",
  "text: Canceled": "أُلغي",
  "text: Reopened": "أُعيد فتحه",
  "text: Cancel it": "نعم، يُلغى",
  "text: Keep it": "إبقاء الطلب",
  "text: Cancel this request?": "هل نلغي هذا الطلب؟",
  "text: It leaves the queue, and its plumber no longer sees the address.": "سيخرج الطلب من الدور، ولن ترى السبّاكة العنوان بعد ذلك.",
  "text: Is the leak repaired?": "هل أُصلح التسريب؟",
  "text: Yes, it's repaired": "نعم، أُصلح",
  "text: Take this job": "استلام المهمة",
  "text: Mark repaired": "تسجيل الإصلاح",
  "text: Plan the visit": "تحديد الزيارة",
  "text: Put back": "إعادة إلى الدور",
  "text: Cancel the request": "إلغاء الطلب",
  "text: It's still leaking": "التسريب مستمر",
  "text: Day": "يوم الزيارة",
  "text: The customer will see the day that you choose.": "سيرى الزبون اليوم الذي تختارينه.",
  "text: The visit": "الزيارة",
  "text: Put this job back for another plumber?": "هل نعيد المهمة لتستلمها سبّاكة أخرى؟",
  "text: Put it back": "نعم، تُعاد",
  "text: Before the Tank Runs Dry": "قبل أن يفرغ الخزان",
  "text: Queue": "الدور",
  "text: My jobs": "مهامي",
  "text: My home": "بيتي",
  "text: Water days": "أيام المياه",
  "text: Records": "السجلات",
  "text: People": "الأشخاص",
  "text: Cancel": "إلغاء",
  "text: Save": "حفظ",
  "text: Sign in again": "تسجيل الدخول مجددًا",
  "text: Driest homes first": "البيوت الأحوج إلى الماء أولًا",
  "text: You have no jobs now.": "ليست لديكِ مهام الآن.",
  "text: Take one from the queue": "استلام مهمة من الدور",
  "text: We go first to the homes that face the most dry days.": "نبدأ بالبيوت التي تنتظرها أيام أكثر بلا ماء.",
  "text: Report a leak": "الإبلاغ عن تسريب",
  "text: You have no open requests. If you're losing water, tell us.": "ليست لديكم طلبات مفتوحة. إن كان الماء يتسرب فأخبرونا.",
  "text: Earlier requests": "طلبات سابقة",
  "text: Remove this neighborhood?": "هل نحذف هذا الحي؟",
  "text: Remove it": "نعم، يُحذف",
  "text: Remove": "حذف",
  "text: Calendar": "التقويم",
  "text: Press a day to add or cancel its water. If it didn't come on a past day, cancel that too.": "اضغطي على يوم لإضافة الضخ فيه أو إلغائه. وإن لم تصل المياه في يوم مضى فألغيه أيضًا.",
  "text: Saved. These days apply from today.": "تم الحفظ. تسري هذه الأيام من اليوم.",
  "text: Usual days": "الأيام المعتادة",
  "text: Water comes on": "تصل المياه يوم",
  "text: How often": "التكرار",
  "text: Counting from": "بدءًا من",
  "text: The first day of any week that has water.": "أول يوم من أي أسبوع تصل فيه المياه.",
  "text: Extra": "إضافي",
  "text: Off": "ملغى",
  "text: Liters left each evening": "اللترات المتبقية كل مساء",
  "text: Day of the repair": "يوم الإصلاح",
  "text: With no repair": "دون إصلاح",
  "text: With the booked load": "مع الحمولة المحجوزة",
  "text: Piped water comes today, so we count on a full tank tomorrow.": "تصل المياه اليوم، لذا نفترض أن الخزان ممتلئ غدًا.",
  "text: Today's water has been and gone, so tomorrow starts with what's in the tank now.": "وصلت مياه اليوم وانقطعت، لذا يبدأ الغد بما في الخزان الآن.",
  "text: This turn of water ends today.": "ينتهي دور المياه الحالي اليوم.",
  "text: This turn of water goes on for at least seven more days.": "يستمر دور المياه الحالي سبعة أيام أخرى على الأقل.",
  "text: Even with the leak, the water should last until the next water day.": "يُتوقع أن يكفي الماء حتى يوم الضخ القادم رغم التسريب.",
  "text: A repair alone can't save any of these days. The home needs a tanker, or to use less.": "الإصلاح وحده لن يعوّض أيًا من هذه الأيام. يحتاج البيت إلى صهريج ماء أو إلى تقليل الاستهلاك.",
  "text: The leak is repaired, and the water should last until the next water day.": "أُصلح التسريب، ويُتوقع أن يكفي الماء حتى يوم الضخ القادم.",
  "text: The leak is repaired, but the home needs a tanker, or to use less.": "أُصلح التسريب، لكن البيت يحتاج إلى صهريج ماء أو إلى تقليل الاستهلاك.",
  "text: Repair by": "آخر موعد للإصلاح",
  "text: Dry from": "ينفد الماء",
  "text: Needs a tanker": "يحتاج صهريج ماء",
  "text: Next water": "الضخ القادم",
  "text: Dry": "فارغ",
  "text: Water": "ضخ",
  "text: Enable": "تفعيل",
  "text: Disable": "تعطيل",
  "text: Withdraw the invitation": "سحب الدعوة",
  "text: Invite someone": "دعوة شخص",
  "text: Their name": "الاسم",
  "text: Their email": "البريد الإلكتروني",
  "text: Their role": "الصفة",
  "text: A dispatcher sees every address, and can demote or disable any other, including you.": "المنسّقة ترى كل العناوين، ويمكنها تغيير صفة أي منسّقة أخرى أو تعطيل حسابها، بما في ذلك حسابكِ.",
  "text: Invite": "إرسال الدعوة",
  "text: Invitation": "دعوة",
  "text: Invited": "مدعو",
  "text: Disabled": "معطّل",
  "text: Anyone can join as a customer. You choose the plumbers.": "يمكن لأي شخص التسجيل زبونًا، وأنتِ تختارين السبّاكات.",
  "text: Email": "البريد الإلكتروني",
  "text: Role": "الصفة",
  "text: Actions": "إجراءات",
  "text: Homes dry today": "بيوت بلا ماء اليوم",
  "text: To repair by tonight": "يلزم إصلاحها اليوم",
  "text: Waiting for a plumber": "بانتظار سبّاكة",
  "text: Liters lost a day": "لترات تُفقد يوميًا",
  "text: Enter a phone request": "تسجيل طلب هاتفي",
  "text: No leaks are waiting to be repaired.": "لا تسريبات بانتظار الإصلاح.",
  "text: Request": "الطلب",
  "text: Neighborhood": "الحي",
  "text: Facing": "المتوقع",
  "text: Plumber": "سبّاكة",
  "text: Filling today": "يمتلئ اليوم",
  "text: Customer": "زبون",
  "text: Reported": "تاريخ البلاغ",
  "text: Status": "الحالة",
  "text: Find any request by its number, name, phone or address.": "ابحثي عن أي طلب برقمه أو بالاسم أو الهاتف أو العنوان.",
  "text: Nobody has reported a leak yet.": "لم يُبلغ أحد عن تسريب بعد.",
  "text: Will the water last?": "هل سيكفي الماء؟",
  "text: Choose the neighborhood and fill in the figures to find out.": "يظهر الجواب بعد اختيار الحي وإدخال الأرقام.",
  "text: The leak": "التسريب",
  "text: Choose…": "اختيار…",
  "text: What's wrong": "ما المشكلة",
  "text: Send the request": "إرسال الطلب",
  "text: Rough figures are fine. The plumber will correct them.": "تكفي أرقام تقريبية، وستصحّحها السبّاكة.",
  "text: The dispatcher hasn't added any neighborhoods yet.": "لم تُضف المنسّقة أي حي بعد.",
  "text: Forgot your password?": "نسيت كلمة المرور؟",
  "text: Send a link": "إرسال رابط",
  "text: If that address has an account, a link is on its way. We send at most one every ten minutes. If your invitation has expired, ask to be invited again.": "إن كان لهذا البريد حساب فالرابط في طريقه إليه. نرسل رابطًا واحدًا كل عشر دقائق على الأكثر. وإن انتهت صلاحية الدعوة فيُرجى طلب دعوة جديدة.",
  "text: Back": "رجوع",
  "text: Choose a password": "اختيار كلمة مرور",
  "text: Your password has been set.": "تم تعيين كلمة المرور.",
  "text: Sign in with it": "تسجيل الدخول بها",
  "text: Password": "كلمة المرور",
  "text: Set password": "تعيين كلمة المرور",
  "text: Get a new link": "طلب رابط جديد",
  "text: Welcome": "أهلًا وسهلًا",
  "text: Sign in": "تسجيل الدخول",
  "text: Create an account": "إنشاء حساب",
  "text: Your session has ended.": "انتهت جلستك.",
  "text: Continue as a visitor": "المتابعة دون حساب",
  "text: Your account may have been created. If you can't sign in, try again.": "ربما أُنشئ حسابك. إن تعذّر تسجيل الدخول فيُرجى المحاولة مجددًا.",
  "text: We've emailed you a code.": "أرسلنا رمزًا إلى بريدك.",
  "text: Code": "الرمز",
  "text: Join": "تسجيل",
  "text: New neighborhood": "حي جديد",
  "text: Add": "إضافة",
  "text: Usually": "عادةً",
  "text: The next two weeks": "الأسبوعان القادمان",
  "text: When piped water reaches each neighborhood.": "مواعيد وصول المياه إلى كل حي.",
  "text: Add a neighborhood": "إضافة حي",
  "text: We're a women's plumbing cooperative. Tell us about your leak, and we'll go first to the homes whose water won't last.": "نحن تعاونية نسائية للسباكة. أخبرونا عن التسريب، وسنبدأ بالبيوت التي لن يكفيها ماؤها.",
  "text: See whether your tank will last until your next water day.": "اعرفوا إن كان خزانكم يكفي حتى يوم الضخ القادم.",
  "text: Only our dispatcher and your plumber see your address.": "لا يرى عنوانكم إلا منسّقتنا وسبّاكتكم.",
  "text: Dispatcher": "منسّقة",
  "text: Waiting": "بالانتظار",
  "text: Taken": "مستلَم",
  "text: Cracked tank": "خزان مشقوق",
  "text: Overflowing tank": "خزان يفيض",
  "text: Leaking pipe": "ماسورة تسرّب",
  "text: Running toilet": "سيفون يسرّب",
  "text: Dripping tap": "حنفية تنقّط",
  "text: Leaking water heater": "سخان يسرّب",
  "text: Hidden or other leak": "تسريب خفي أو آخر",
  "text: No deadline": "غير عاجل",
  "text: At once": "فورًا",
  "text: Saves no day": "لا يوفّر أي يوم",
  "text: Right away": "في الحال",
  "text: Today": "اليوم",
  "text: Tomorrow": "غدًا",
  "text: today": "اليوم",
  "text: No load is needed.": "لا حاجة إلى حمولة.",
  "text: A full tank won't last a day.": "الخزان الممتلئ لن يكفي يومًا واحدًا.",
  "text: Tanker": "صهريج الماء",
  "text: Book a load": "حجز حمولة",
  "text: Change the booking": "تعديل الحجز",
  "text: Cancel the booking": "إلغاء الحجز",
  "text: Cancel this booking?": "هل نلغي هذا الحجز؟",
  "text: Keep the booking": "إبقاء الحجز",
  "text: Booking": "الحجز",
  "text: Tankers": "الصهاريج",
  "text: Liters booked": "اللترات المحجوزة",
  "text: No loads are booked.": "لا حمولات محجوزة.",
  "text: Load": "الحمولة",
  "text: No home needs a tanker now.": "لا بيت يحتاج إلى صهريج الآن.",
  "text: Not booked": "بلا حجز",
  "text: No tanker has been booked yet.": "لم يُحجز صهريج بعد.",
  "text: Liters": "اللترات",
  "text: Day of delivery": "يوم التوصيل",
  "text: late": "متأخر",
  "text: not needed": "لا حاجة إليه",
  "text: Record a delivery": "تسجيل وصول الماء",
  "text: The delivery": "وصول الماء",
  "text: Liters that came today": "اللترات التي وصلت اليوم",
  "text: They're added to the water in the tank, up to its size.": "تُضاف إلى ماء الخزان في حدود سعته.",
  "text: Already recorded today": "ما سُجّل وصوله اليوم",
  "text: This is another delivery": "هذه حمولة أخرى",
  "text: This home already has a delivery today. If yours is another one, check the box.": "سبق تسجيل وصول ماء إلى هذا البيت اليوم. إن كانت هذه حمولة أخرى فيُرجى تحديد المربع.",
  "site/src/tanker_card.Say.arrival: {liters, plural, one {# liter} other {# liters}} at {time}": "{liters, plural, one {لتر واحد} two {لتران} few {# لترات} many {# لترًا} other {# لتر}} في الساعة {time}",
  "text: OK": "حسنًا",
  "text: Notifications": "الإشعارات",
  "text: This browser is too old for this page, so parts of it may not work.": "هذا المتصفح قديم، فقد لا تعمل أجزاء من الصفحة.",
  "text: A password has to be 1 to 4,096 bytes.": "يجب أن تكون كلمة المرور من 1 إلى 4096 بايت.",
  "text: A service that this site needs isn't available. Please try again.": "إحدى الخدمات التي يحتاجها الموقع غير متاحة. يُرجى المحاولة مجددًا.",
  "text: Choose a day in the next two weeks.": "اختاري يومًا خلال الأسبوعين القادمين.",
  "text: Choose a day from today to the day before the next water.": "اختاري يومًا من اليوم حتى اليوم السابق للضخ القادم.",
  "text: A load can't be more than the tank holds.": "لا يمكن أن تزيد الحمولة على سعة الخزان.",
  "text: Only the dispatcher can book or cancel a load.": "لا تحجز الحمولة أو تلغيها إلا المنسّقة.",
  "text: No load is booked for this home now.": "لا حمولة محجوزة لهذا البيت الآن.",
  "text: Only the cooperative's plumbers and dispatcher can see this.": "لا يرى هذا إلا سبّاكات التعاونية ومنسّقتها.",
  "text: Sign in again first.": "يُرجى تسجيل الدخول مجددًا أولًا.",
  "text: That account has been disabled.": "هذا الحساب معطّل.",
  "text: That account needs a code to sign in, and this page can't take one.": "يحتاج هذا الحساب إلى رمز للدخول، وهذه الصفحة لا تستقبله.",
  "text: That code is wrong or has expired.": "الرمز خاطئ أو انتهت صلاحيته.",
  "text: That day isn't on the calendar, so it can't be changed.": "هذا اليوم ليس في التقويم، فلا يمكن تعديله.",
  "text: That didn't go through, because this has changed since you saw it. Please check it and try again.": "لم يُنفَّذ ذلك لأن شيئًا تغيّر منذ عرضه. يُرجى مراجعته والمحاولة مجددًا.",
  "text: That email address already has an account. If it's yours, sign in.": "لهذا البريد حساب. إن كان حسابك فيُرجى تسجيل الدخول.",
  "text: That isn't a valid email address.": "البريد الإلكتروني غير صالح.",
  "text: That isn't a valid name or email address.": "الاسم أو البريد الإلكتروني غير صالح.",
  "text: That isn't your current password.": "هذه ليست كلمة مرورك الحالية.",
  "text: That isn't your password.": "هذه ليست كلمة مرورك.",
  "text: That name or email address already has an account.": "لهذا الاسم أو البريد حساب.",
  "text: That name or email address already has an account. If it's yours, sign in.": "لهذا الاسم أو البريد حساب. إن كان حسابك فيُرجى تسجيل الدخول.",
  "text: That neighborhood is no longer on our list.": "لم يعد هذا الحي في قائمتنا.",
  "text: That password is too common.": "كلمة المرور هذه شائعة جدًا.",
  "text: The password can't be the name that you sign in with.": "لا يجوز أن تطابق كلمة المرور اسم الدخول.",
  "text: The password is too long. It can be at most {count} bytes.": "كلمة المرور طويلة جدًا. الحد الأقصى {count} بايت.",
  "text: The password is too long. It can have at most {count} characters.": "كلمة المرور طويلة جدًا. أقصى عدد للأحرف {count}.",
  "text: The password is too short. It needs at least {count} characters.": "كلمة المرور قصيرة جدًا. أقل عدد للأحرف {count}.",
  "text: There have been too many attempts. Try again later.": "المحاولات كثيرة. يُرجى المحاولة لاحقًا.",
  "text: There's already a neighborhood with that name.": "يوجد حي بهذا الاسم.",
  "text: This link has been used or has expired.": "استُخدم هذا الرابط أو انتهت صلاحيته.",
  "text: This neighborhood has requests, so it can't be removed.": "لهذا الحي طلبات، فلا يمكن حذفه.",
  "text: This site can't send email yet.": "لا يستطيع الموقع إرسال البريد بعد.",
  "text: This site has no room to save that. Please try again later.": "لا مساحة في الموقع لحفظ ذلك. يُرجى المحاولة لاحقًا.",
  "text: Those details don't match an account.": "هذه البيانات لا تطابق أي حساب.",
  "text: We can't find that request.": "لم نجد هذا الطلب.",
  "text: We can't find that person.": "لم نجد هذا الشخص.",
  "text: You already have three open requests. Cancel one first, or call us.": "لديكم ثلاثة طلبات مفتوحة. ألغوا أحدها أولًا أو اتصلوا بنا.",
  "text: You've made too many changes today. Call us, or try again tomorrow.": "أجريتم تعديلات كثيرة اليوم. اتصلوا بنا أو حاولوا غدًا.",
  "text: You don't have enough storage left for that.": "لا تكفي مساحة التخزين المتبقية لذلك.",
  "text: You don't have permission to do that.": "ليست لديك صلاحية لذلك.",
  "text: You sign in with your organization's account, so you can't add another way to sign in.": "دخولك يتم بحساب مؤسستك، فلا يمكن إضافة طريقة أخرى.",
  "text: You've already been invited. To choose a password, open the link in your invitation. If that's lost or has expired, ask to be invited again.": "سبق أن أُرسلت إليك دعوة، وفيها رابط لاختيار كلمة المرور. إن ضاعت أو انتهت صلاحيتها فيُرجى طلب دعوة جديدة.",
  "text: Your account has been created. Please sign in.": "أُنشئ حسابك. يُرجى تسجيل الدخول.",
  "text: Only a plumber can take a job.": "لا تستلم المهمة إلا سبّاكة.",
  "text: Only the job's plumber or the dispatcher can do that.": "هذا متاح لسبّاكة المهمة والمنسّقة فقط.",
  "text: Only the customer or the dispatcher can do that.": "هذا متاح للزبون والمنسّقة فقط.",
  "text: Only the job's plumber can correct its figures.": "لا تصحّح الأرقام إلا السبّاكة التي تتولى المهمة.",
  "text: A plumber has this job. Give her or the dispatcher your new figures.": "تولّت سبّاكة هذه المهمة. أخبروها أو أخبروا المنسّقة بالأرقام الجديدة.",
  "text: This request is already open.": "هذا الطلب مفتوح أصلًا.",
  "text: This leak has already been repaired.": "سبق إصلاح هذا التسريب.",
  "text: This request has been canceled.": "أُلغي هذا الطلب.",
  "text: This job has already been taken.": "سبق استلام هذه المهمة.",
  "text: No plumber has this job now.": "لا تتولى أي سبّاكة هذه المهمة الآن."
}
