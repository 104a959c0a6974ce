{
  "deps/extra/data_table/data_table.Say.table_search: Search": "Cari",
  "deps/extra/data_table/data_table.Say.table_filter: Filter by {column}": "Saring menurut {column}",
  "deps/extra/data_table/data_table.Say.table_filter_in_use: Filter by {column} ({count, number})": "Saring menurut {column} ({count, number})",
  "deps/extra/data_table/data_table.Say.table_yes: Yes": "Ya",
  "deps/extra/data_table/data_table.Say.table_no: No": "Tidak",
  "deps/extra/data_table/data_table.Say.table_number: {n, number}": "{n, number}",
  "deps/extra/data_table/data_table.Say.table_reset: Reset": "Atur ulang",
  "deps/extra/data_table/data_table.Say.table_columns: Columns": "Kolom",
  "deps/extra/data_table/data_table.Say.table_resize: Resize {column}": "Ubah lebar {column}",
  "deps/extra/data_table/data_table.Say.table_sort: Sort by": "Urutkan menurut",
  "deps/extra/data_table/data_table.Say.table_unsorted: Default order": "Urutan bawaan",
  "deps/extra/data_table/data_table.Say.table_ascending: {column}, ascending": "{column}, menaik",
  "deps/extra/data_table/data_table.Say.table_descending: {column}, descending": "{column}, menurun",
  "deps/extra/data_table/data_table.Say.table_sort_rank: {column}, sort {rank, number}": "{column}, urutan {rank, number}",
  "deps/extra/data_table/data_table.Say.table_blank: (blank)": "(kosong)",
  "deps/extra/data_table/data_table.Say.table_loading: Loading…": "Memuat…",
  "deps/extra/data_table/data_table.Say.table_no_rows: Nothing here yet": "Belum ada apa-apa",
  "deps/extra/data_table/data_table.Say.table_no_matches: No results": "Tidak ada hasil",
  "deps/extra/data_table/data_table.Say.table_no_matches_hint: Try other words, or fewer filters.": "Coba kata lain, atau kurangi saringan.",
  "deps/extra/data_table/data_table.Say.table_clear_filters: Clear filters": "Hapus saringan",
  "deps/extra/data_table/data_table.Say.table_select_row: Select {row}": "Pilih {row}",
  "deps/extra/data_table/data_table.Say.table_select_page: Select all rows shown": "Pilih semua baris yang tampil",
  "deps/extra/data_table/data_table.Say.table_select_all: Select all {total, number}": "Pilih semua ({total, number})",
  "deps/extra/data_table/data_table.Say.table_selected: {count, number} of {total, number} selected": "{count, number} dari {total, number} dipilih",
  "deps/extra/data_table/data_table.Say.table_clear_selection: Clear selection": "Batalkan pilihan",
  "deps/extra/data_table/data_table.Say.table_showing: {first, number}–{last, number} of {total, number}": "{first, number}–{last, number} dari {total, number}",
  "deps/extra/data_table/data_table.Say.table_page_size: Rows per page": "Baris per halaman",
  "deps/extra/data_table/pagination.Say.pagination_pages: Pages": "Halaman",
  "deps/extra/data_table/pagination.Say.pagination_page: Page {page, number}": "Halaman {page, number}",
  "deps/extra/data_table/pagination.Say.pagination_number: {page, number}": "{page, number}",
  "deps/extra/data_table/pagination.Say.pagination_previous: Previous page": "Halaman sebelumnya",
  "deps/extra/data_table/pagination.Say.pagination_next: Next page": "Halaman berikutnya",
  "site/src/people_screen.Say.actions: Actions for {email}": "Tindakan untuk {email}",
  "site/src/problems_screen.Say.edit_problem: Edit {name}": "Ubah {name}",
  "site/src/problems_screen.Say.retire: Retire {name}": "Arsipkan {name}",
  "site/src/problems_screen.Say.restore: Restore {name}": "Pulihkan {name}",
  "site/src/problems_screen.Say.added: “{name}” was added under {kind}.": "“{name}” ditambahkan sebagai tanggung jawab {kind}.",
  "site/src/problems_screen.Say.moved: “{name}” moved from {was} to {kind}.": "“{name}” dipindahkan dari {was} ke {kind}.",
  "site/src/problems_screen.Say.reworded: “{was}” was reworded as “{name}”.": "“{was}” diubah namanya menjadi “{name}”.",
  "site/src/problems_screen.Say.retired: “{name}” was retired.": "“{name}” diarsipkan.",
  "site/src/problems_screen.Say.restored: “{name}” was restored.": "“{name}” dipulihkan.",
  "site/src/party_screen.Say.matches: {count, plural, =0 {No review in this list matches your search.} one {# review matches your search.} other {# reviews match your search.}}": "{count, plural, =0 {Tidak ada ulasan di daftar ini yang cocok dengan pencarian Anda.} other {# ulasan cocok dengan pencarian Anda.}}",
  "site/src/purchase_screens.Say.bought: From {reseller}, {day}": "Dari {reseller}, {day}",
  "site/src/purchase_screens.Say.review: Write a review of {item}": "Tulis ulasan untuk {item}",
  "site/src/sale_screen.Say.sold: Sold to {name} ({email}) on {day}": "Dijual kepada {name} ({email}) pada {day}",
  "site/src/sale_screen.Say.request: Hello {name}, how was your order ({item})? You can review it here: {link}": "Halo {name}, bagaimana pesanan Anda ({item})? Silakan beri ulasan di sini: {link}",
  "site/src/scorecard.Say.counted: {count, plural, =0 {No review has counted yet} one {From # review} other {From # reviews}}": "{count, plural, =0 {Belum ada ulasan yang dihitung} other {Dari # ulasan}}",
  "site/src/scorecard.Say.spared: {count, plural, =0 {No review of these sales has been only about another partner’s mistake.} one {# review was about another partner’s mistake, and didn’t count for {name}.} other {# reviews were about other partners’ mistakes, and didn’t count for {name}.}}": "{count, plural, =0 {Belum ada ulasan atas penjualan ini yang hanya menyangkut kesalahan mitra lain.} other {# ulasan menyangkut kesalahan mitra lain, dan tidak dihitung untuk {name}.}}",
  "site/src/scorecard.Say.blended: If every review counted, the rating would be {average}.": "Jika semua ulasan dihitung, nilainya menjadi {average}.",
  "site/src/stars.Say.stars: {count, plural, one {# star} other {# stars}}": "{count, plural, other {# bintang}}",
  "document: Whose Star Was Lost": "Whose Star Was Lost",
  "text: This isn't valid.": "Isian ini tidak valid.",
  "text: Enter a whole number.": "Masukkan bilangan bulat.",
  "text: Choose one of the options.": "Pilih salah satu pilihan.",
  "text: Part of this form may not have loaded. Continue anyway?": "Sebagian formulir ini mungkin belum termuat. Tetap lanjutkan?",
  "text: This form hasn't finished loading. Please try again.": "Formulir ini belum selesai dimuat. Silakan coba lagi.",
  "text: Keep mine": "Pakai punya saya",
  "text: Use theirs": "Pakai punya mereka",
  "text: This changed while you were editing.": "Ini berubah saat Anda mengubahnya.",
  "text: This page changed before you could answer “{text}”": "Halaman ini berubah sebelum Anda menjawab “{text}”",
  "text: Signing out. Please keep this page open while your changes are sent.": "Sedang keluar. Biarkan halaman ini terbuka selagi perubahan Anda dikirim.",
  "text: You're signed out on this device. Waiting for the server.": "Anda sudah keluar di perangkat ini. Menunggu server.",
  "text: There's nothing at this address.": "Tidak ada apa-apa di alamat ini.",
  "text: That wasn't saved, because the server can't be reached. Please try again.": "Tidak tersimpan karena server tidak dapat dihubungi. Silakan coba lagi.",
  "text: Something wasn't saved, because you were being signed in or out. Please try again.": "Ada yang tidak tersimpan karena Anda sedang masuk atau keluar. Silakan coba lagi.",
  "text: {reason} An earlier try may have been saved, so please check.": "{reason} Percobaan sebelumnya mungkin sudah tersimpan, jadi mohon periksa.",
  "text: Part of it may have been done, so please check.": "Sebagian mungkin sudah dikerjakan, jadi mohon periksa.",
  "text: That wasn't saved, because this has changed since you opened it. Please check it and try again.": "Tidak tersimpan karena ini berubah sejak Anda membukanya. Periksa, lalu coba lagi.",
  "text: A change wasn't kept, because its item has been closed, replaced or removed.": "Sebuah perubahan tidak disimpan karena datanya sudah ditutup, diganti, atau dihapus.",
  "text: Waiting for the server. Please keep this page open.": "Menunggu server. Biarkan halaman ini terbuka.",
  "text: This page couldn't be brought up to date. It will keep trying.": "Halaman ini belum bisa diperbarui, dan akan terus mencoba.",
  "text: It will keep trying.": "Halaman ini akan terus mencoba.",
  "text: That was saved, but this page couldn't be brought up to date. {reason}": "Sudah tersimpan, tetapi halaman ini belum bisa diperbarui. {reason}",
  "text: A change made by the previous account may or may not have been saved.": "Perubahan dari akun sebelumnya belum tentu tersimpan.",
  "text: Your last change may not have been saved before you left. Please check.": "Perubahan terakhir Anda mungkin belum tersimpan sebelum Anda pergi. Mohon periksa.",
  "text: Your last change wasn't saved before you left.": "Perubahan terakhir Anda tidak tersimpan sebelum Anda pergi.",
  "text: There have been too many tries. Please wait a while, and try again.": "Terlalu banyak percobaan. Tunggu sebentar, lalu coba lagi.",
  "text: Your earlier try was saved, so this one wasn't sent. Please check.": "Percobaan sebelumnya sudah tersimpan, jadi yang ini tidak dikirim. Mohon periksa.",
  "text: Your earlier try may have been saved, so this one wasn't sent. Please check, and try again if you still need to.": "Percobaan sebelumnya mungkin sudah tersimpan, jadi yang ini tidak dikirim. Periksa, lalu coba lagi jika masih perlu.",
  "text: That didn't get through, and wasn't saved. Please try again.": "Tidak terkirim dan tidak tersimpan. Silakan coba lagi.",
  "text: This page is out of date. Please reload it.": "Halaman ini sudah usang. Silakan muat ulang.",
  "text: That was saved, but this page is out of date. Please reload it.": "Sudah tersimpan, tetapi halaman ini sudah usang. Silakan muat ulang.",
  "text: That was saved, but the server's reply was lost. Please reload the page.": "Sudah tersimpan, tetapi jawaban server hilang. Silakan muat ulang halaman.",
  "text: The server isn't answering, so your change may not have been saved. This page will keep checking.": "Server tidak menjawab, jadi perubahan Anda mungkin belum tersimpan. Halaman ini akan terus memeriksa.",
  "text: The change that this page was checking on was saved after all.": "Perubahan yang tadi diperiksa ternyata sudah tersimpan.",
  "text: That was the same as your earlier try, so it's been saved only once.": "Ini sama dengan percobaan sebelumnya, jadi hanya disimpan sekali.",
  "text: The server refused to sign you out, so you may still be signed in.": "Server menolak mengeluarkan Anda, jadi Anda mungkin masih masuk.",
  "text: The server didn't answer. Please try again.": "Server tidak menjawab. Silakan coba lagi.",
  "text: You're signed in now. Please try again.": "Anda sudah masuk. Silakan coba lagi.",
  "text: Done": "Selesai",
  "text: Dismiss": "Tutup",
  "text: This page has changed, and your text may not have been saved. You had typed: “{text}”": "Halaman ini berubah, dan tulisan Anda mungkin belum tersimpan. Anda tadi mengetik: “{text}”",
  "text: This page changed as it loaded, so nothing was done. Please try again.": "Halaman ini berubah saat dimuat, jadi tidak ada yang dikerjakan. Silakan coba lagi.",
  "text: Some changes haven't been saved. Sign out anyway?": "Ada perubahan yang belum tersimpan. Tetap keluar?",
  "text: Some of what you typed was missed while the form was busy. Please check the form before you send it.": "Sebagian ketikan Anda terlewat saat formulir sibuk. Periksa formulir sebelum mengirimnya.",
  "text: The form was busy, so it didn't take what you typed: “{text}”": "Formulir sedang sibuk, jadi ketikan Anda tidak masuk: “{text}”",
  "text: The form was busy, so your last press didn't count.": "Formulir sedang sibuk, jadi ketukan terakhir Anda tidak dihitung.",
  "text: That could be two numbers. Write {whole} or {decimal}.": "Angka itu bisa dibaca dengan dua cara. Tulis {whole} atau {decimal}.",
  "text: This is required.": "Ini wajib diisi.",
  "text: That changed just as you pressed it, so nothing was done. Please check it and press again.": "Ini berubah tepat saat Anda menekannya, jadi tidak ada yang dikerjakan. Periksa, lalu tekan lagi.",
  "text: This changed to “{text}” while you were editing.": "Ini berubah menjadi “{text}” saat Anda mengubahnya.",
  "text: Please sign in.": "Silakan masuk.",
  "text: The server refused that.": "Server menolaknya.",
  "text: Something went wrong.": "Terjadi kesalahan.",
  "text: The server can't be reached. Please try again.": "Server tidak dapat dihubungi. Silakan coba lagi.",
  "text: This may or may not have been saved. Please check.": "Ini belum tentu tersimpan. Mohon periksa.",
  "text: This page did not load fully.": "Halaman ini tidak termuat sepenuhnya.",
  "text: Reload": "Muat ulang",
  "text: (what you haven't saved will be lost)": "(yang belum Anda simpan akan hilang)",
  "text: What you had typed here has been put back.": "Ketikan Anda sebelumnya sudah dikembalikan.",
  "text: Write a reply of up to 600 characters.": "Tulis balasan, paling banyak 600 karakter.",
  "text: Say what was sold, in up to 120 characters.": "Sebutkan barang yang dijual, paling banyak 120 karakter.",
  "text: Keep the town to 100 characters.": "Nama kota paling banyak 100 karakter.",
  "text: Enter a name of up to 100 characters.": "Masukkan nama, paling banyak 100 karakter.",
  "text: Keep the comment to 600 characters.": "Komentar paling banyak 600 karakter.",
  "text: Choose from 1 to 5 stars.": "Pilih 1 sampai 5 bintang.",
  "text: Describe it in up to 60 characters.": "Jelaskan dalam paling banyak 60 karakter.",
  "text: Your account": "Akun Anda",
  "text: Sign out": "Keluar",
  "text: Current password": "Kata sandi saat ini",
  "text: New password": "Kata sandi baru",
  "text: Change password": "Ganti kata sandi",
  "text: Your password has been changed.": "Kata sandi Anda sudah diganti.",
  "text: Go to the home page": "Ke beranda",
  "text: Makers": "Produsen",
  "text: Resellers": "Reseller",
  "text: Couriers": "Kurir",
  "text: Maker": "Produsen",
  "text: Reseller": "Reseller",
  "text: Courier": "Kurir",
  "text: Cancel": "Batal",
  "text: Save": "Simpan",
  "text: My rating": "Nilai saya",
  "text: Sales": "Penjualan",
  "text: Purchases": "Pembelian",
  "text: Ratings": "Penilaian",
  "text: Problems": "Masalah",
  "text: People": "Pengguna",
  "text: Sign in again": "Masuk lagi",
  "text: None found. Ask the staff to add them.": "Tidak ditemukan. Minta staf menambahkannya.",
  "text: Choose…": "Pilih…",
  "text: New sale": "Penjualan baru",
  "text: Only the buyer can review it. Their review shows other members what was sold, but not to whom.": "Hanya pembeli yang bisa mengulasnya. Dari ulasan itu anggota lain tahu barangnya, tetapi tidak tahu pembelinya.",
  "text: What was sold": "Barang yang dijual",
  "text: Buyer's name": "Nama pembeli",
  "text: Buyer's email": "Email pembeli",
  "text: Record the sale": "Simpan penjualan",
  "text: New partner": "Mitra baru",
  "text: Kind": "Jenis",
  "text: Business name": "Nama usaha",
  "text: Town": "Kota",
  "text: Edit this partner": "Ubah mitra ini",
  "text: See the sales": "Lihat penjualan",
  "text: Edit": "Ubah",
  "text: Resume": "Aktifkan lagi",
  "text: Pause": "Jeda",
  "text: Record a sale": "Catat penjualan",
  "text: Staff have paused this partner, so it can't be on a new sale.": "Staf menjeda mitra ini, jadi ia tidak bisa ikut dalam penjualan baru.",
  "text: Reviews": "Ulasan",
  "text: Search the reviews": "Cari ulasan",
  "text: Search": "Cari",
  "text: Keep the search to 100 characters.": "Pencarian paling banyak 100 karakter.",
  "text: Counted": "Dihitung",
  "text: Charged to others": "Ditanggung mitra lain",
  "text: There are no such reviews yet.": "Belum ada ulasan seperti itu.",
  "text: Newest reviews": "Ulasan terbaru",
  "text: Older reviews": "Ulasan lebih lama",
  "text: Member": "Anggota",
  "text: Staff": "Staf",
  "text: Admin": "Admin",
  "text: New invitation": "Undangan baru",
  "text: Their name": "Namanya",
  "text: Their email": "Emailnya",
  "text: The partner they work for, if any": "Mitra tempat ia bekerja, jika ada",
  "text: Their role": "Perannya",
  "text: An admin can demote or disable any other admin, including you.": "Admin bisa menurunkan atau menonaktifkan admin lain, termasuk Anda.",
  "text: Send the invitation": "Kirim undangan",
  "text: Invited": "Diundang",
  "text: Disabled": "Nonaktif",
  "text: Staff with a partner": "Staf merangkap mitra",
  "text: Anyone can join as a buyer. To record sales or reply to reviews, they have to work for a partner.": "Siapa pun bisa mendaftar sebagai pembeli. Untuk mencatat penjualan atau membalas ulasan, ia harus bekerja pada sebuah mitra.",
  "text: Invite someone": "Undang seseorang",
  "text: Accounts": "Akun",
  "text: Choose their partner": "Pilih mitranya",
  "text: Enable": "Aktifkan",
  "text: Disable": "Nonaktifkan",
  "text: Withdraw the invitation": "Tarik undangan",
  "text: Name": "Nama",
  "text: Email": "Email",
  "text: Works for": "Bekerja pada",
  "text: Role": "Peran",
  "text: Actions": "Tindakan",
  "text: In English": "Dalam bahasa Inggris",
  "text: In Indonesian": "Dalam bahasa Indonesia",
  "text: Who answers for it": "Yang bertanggung jawab",
  "text: Edit this problem": "Ubah masalah ini",
  "text: Reviews that have been written stay charged as they are.": "Ulasan yang sudah ditulis tetap ditanggung mitra yang sama.",
  "text: New problem": "Masalah baru",
  "text: Nothing is listed here.": "Belum ada yang tercantum di sini.",
  "text: Restore": "Pulihkan",
  "text: Who answers for what": "Siapa menanggung apa",
  "text: When a buyer ticks a problem, their stars go only to the partner who answers for it.": "Saat pembeli mencentang masalah, bintangnya hanya masuk ke mitra yang bertanggung jawab.",
  "text: Add a problem": "Tambah masalah",
  "text: The list is empty, so buyers have nothing to tick yet.": "Daftar masih kosong, jadi belum ada yang bisa dicentang pembeli.",
  "text: Start with the usual problems": "Mulai dengan masalah yang umum",
  "text: Retired problems": "Masalah yang diarsipkan",
  "text: Latest changes": "Perubahan terbaru",
  "text: Earlier changes": "Perubahan sebelumnya",
  "text: Newest changes": "Yang terbaru",
  "text: Older changes": "Yang lebih lama",
  "text: Thank you. This is where your stars went.": "Terima kasih. Inilah penerima bintang Anda.",
  "text: I didn't buy this": "Saya tidak membeli ini",
  "text: Your purchases": "Pembelian Anda",
  "text: Be honest. Your neighbor won't lose a star for someone else's mistake.": "Jujur saja. Tetangga Anda tidak akan kehilangan bintang karena kesalahan pihak lain.",
  "text: There's nothing to review. When a reseller records a sale under your email address, it appears here.": "Tidak ada yang perlu diulas. Penjualan yang dicatat reseller dengan alamat email Anda akan muncul di sini.",
  "text: Write a review": "Tulis ulasan",
  "text: Earlier purchases": "Pembelian sebelumnya",
  "text: Can't be reviewed": "Tidak bisa diulas",
  "text: Staff haven't added any yet.": "Staf belum menambahkan satu pun.",
  "text: Paused": "Dijeda",
  "text: Each partner is rated only on what they answer for.": "Setiap mitra hanya dinilai atas hal yang menjadi tanggung jawabnya.",
  "text: Add a partner": "Tambah mitra",
  "text: Kinds of partner": "Jenis mitra",
  "text: Rating": "Nilai",
  "text: Reviews counted": "Ulasan dihitung",
  "text: Stars lost": "Bintang hilang",
  "text: Whose stars were lost": "Bintang siapa yang hilang",
  "text: Every star short of five, under each partner that it was charged to.": "Setiap bintang yang kurang dari lima, pada tiap mitra yang menanggungnya.",
  "text: Your reply, which every member can read": "Balasan Anda, yang bisa dibaca semua anggota",
  "text: Send the reply": "Kirim balasan",
  "text: Remove this reply": "Hapus balasan ini",
  "text: Remove this reply?": "Hapus balasan ini?",
  "text: Remove": "Hapus",
  "text: Forgot your password?": "Lupa kata sandi?",
  "text: Send a link": "Kirim tautan",
  "text: If that address has an account, a link is on its way. We send at most one every ten minutes. If your invitation has expired, ask to be invited again.": "Jika alamat itu punya akun, tautan sedang dikirim. Kami mengirim paling banyak satu tiap sepuluh menit. Jika undangan Anda kedaluwarsa, mintalah diundang lagi.",
  "text: Back": "Kembali",
  "text: Choose a password": "Pilih kata sandi",
  "text: Your password has been set.": "Kata sandi Anda sudah disimpan.",
  "text: Sign in with it": "Masuk dengan kata sandi itu",
  "text: Password": "Kata sandi",
  "text: Set password": "Simpan kata sandi",
  "text: Get a new link": "Minta tautan baru",
  "text: Reply": "Balas",
  "text: Staff have hidden this item.": "Staf menyembunyikan nama barang ini.",
  "text: Show the item again": "Tampilkan lagi nama barang",
  "text: Hide this item": "Sembunyikan nama barang",
  "text: Staff have hidden this comment. Its stars still count.": "Staf menyembunyikan komentar ini. Bintangnya tetap dihitung.",
  "text: Show it again": "Tampilkan lagi",
  "text: Hide this comment": "Sembunyikan komentar ini",
  "text: Did anything go wrong?": "Apakah ada masalah?",
  "text: Anything to add?": "Ada tambahan?",
  "text: Other members will read this, without your name.": "Anggota lain akan membaca ini, tanpa nama Anda.",
  "text: You can review this once, and can't change it afterwards. Your reseller can tell that it's yours.": "Anda hanya bisa mengulas sekali, dan tidak bisa mengubahnya. Reseller Anda tahu bahwa ulasan ini dari Anda.",
  "text: Send my review": "Kirim ulasan",
  "text: Where your stars will go": "Penerima bintang Anda",
  "text: Nothing is ticked, so this counts against all three. If you know what went wrong, tick it above.": "Tidak ada yang dicentang, jadi ketiganya menanggung nilai ini. Jika Anda tahu masalahnya, centang di atas.",
  "text: Cancel this sale?": "Batalkan penjualan ini?",
  "text: Nobody will be able to review it. This can't be undone.": "Tidak ada yang akan bisa mengulasnya. Ini tidak bisa diurungkan.",
  "text: Yes, cancel it": "Ya, batalkan",
  "text: Keep it": "Biarkan",
  "text: Not counted": "Tidak dihitung",
  "text: Waiting for the buyer's review": "Menunggu ulasan pembeli",
  "text: We email them a link. A word from you once the parcel has come helps too.": "Kami mengirim tautan ke emailnya. Sapaan dari Anda setelah paket tiba juga membantu.",
  "text: Ask on WhatsApp": "Minta lewat WhatsApp",
  "text: Copy the link": "Salin tautan",
  "text: The buyer canceled this sale, saying that it wasn't theirs.": "Pembeli membatalkan penjualan ini karena merasa tidak membelinya.",
  "text: The reseller canceled this sale.": "Reseller membatalkan penjualan ini.",
  "text: Staff canceled this sale.": "Staf membatalkan penjualan ini.",
  "text: The link has been copied.": "Tautan sudah disalin.",
  "text: Your browser wouldn't copy the link.": "Peramban Anda tidak bisa menyalin tautan.",
  "text: Is something wrong here? Cancel it, and it can be recorded afresh.": "Ada yang keliru? Batalkan, lalu penjualan bisa dicatat ulang.",
  "text: Cancel this sale": "Batalkan penjualan ini",
  "text: Item": "Barang",
  "text: Buyer": "Pembeli",
  "text: Recorded": "Dicatat",
  "text: Review": "Ulasan",
  "text: Recorded sales": "Penjualan tercatat",
  "text: No sales have been recorded yet.": "Belum ada penjualan yang dicatat.",
  "text: Waiting": "Menunggu",
  "text: Reviewed": "Sudah diulas",
  "text: Canceled": "Dibatalkan",
  "text: Problems to work on": "Masalah yang perlu dibenahi",
  "text: Problems charged to others": "Masalah mitra lain",
  "text: Kept off this rating": "Tidak masuk ke nilai ini",
  "text: Before the first sale": "Sebelum penjualan pertama",
  "text: List the problems that buyers can tick.": "Susun daftar masalah yang bisa dicentang pembeli.",
  "text: Add a maker, a reseller and a courier on this page.": "Tambahkan produsen, reseller, dan kurir di halaman ini.",
  "text: Invite someone who works for a reseller.": "Undang seseorang yang bekerja pada reseller.",
  "text: Welcome": "Selamat datang",
  "text: If you're a buyer, use the email address that you gave your reseller.": "Jika Anda pembeli, pakai alamat email yang Anda berikan kepada reseller.",
  "text: Sign in": "Masuk",
  "text: Create an account": "Buat akun",
  "text: Your session has ended.": "Sesi Anda sudah berakhir.",
  "text: Continue as a visitor": "Lanjutkan sebagai pengunjung",
  "text: Your account may have been created. If you can't sign in, try again.": "Akun Anda mungkin sudah dibuat. Jika tidak bisa masuk, coba lagi.",
  "text: We've emailed you a code.": "Kami sudah mengirim kode ke email Anda.",
  "text: Code": "Kode",
  "text: Join": "Daftar",
  "text: Very bad": "Sangat buruk",
  "text: Bad": "Buruk",
  "text: All right": "Lumayan",
  "text: Good": "Bagus",
  "text: Excellent": "Sangat bagus",
  "text: How was it?": "Bagaimana pesanannya?",
  "text: “Good sambal, but it came a week late.”": "“Sambalnya enak, tapi telat seminggu.”",
  "text: A late parcel shouldn't spoil your neighbor's name.": "Paket yang telat tak seharusnya merusak nama baik tetangga Anda.",
  "text: Rate your order and tick what went wrong. Your stars go to the maker, the reseller or the courier who answers for it.": "Nilai pesanan Anda dan centang masalahnya. Bintang Anda masuk ke produsen, reseller, atau kurir yang bertanggung jawab.",
  "text: No matches": "Tidak ada yang cocok",
  "text: Suggestions": "Saran",
  "text: OK": "Oke",
  "text: Notifications": "Pemberitahuan",
  "text: This browser is too old for this page, so parts of it may not work.": "Peramban ini terlalu lama untuk halaman ini, jadi sebagian mungkin tidak berfungsi.",
  "text: A password has to be 1 to 4,096 bytes.": "Kata sandi harus 1 sampai 4.096 bita.",
  "text: A sale can only be canceled in its first 15 minutes. Ask the staff to do it.": "Penjualan hanya bisa dibatalkan dalam 15 menit pertama. Minta staf membatalkannya.",
  "text: A service that this site needs isn't available. Please try again.": "Layanan yang dibutuhkan situs ini tidak tersedia. Silakan coba lagi.",
  "text: Only a partner who received these stars can reply.": "Hanya mitra yang menerima bintang ini yang bisa membalas.",
  "text: Only a reseller and the staff can see that reseller's sales.": "Hanya reseller itu sendiri dan staf yang bisa melihat penjualannya.",
  "text: Only a reseller can record a sale.": "Hanya reseller yang bisa mencatat penjualan.",
  "text: Sign in again first.": "Masuk lagi terlebih dahulu.",
  "text: Someone has already started the list.": "Seseorang sudah memulai daftarnya.",
  "text: Staff and admins can't work for a partner. An admin has to clear their role first, by making them a member.": "Staf dan admin tidak boleh bekerja pada mitra. Admin harus mencabut perannya dulu, dengan menjadikannya anggota.",
  "text: Staff and admins can't work for a partner. Clear the partner first, or invite them as a member.": "Staf dan admin tidak boleh bekerja pada mitra. Kosongkan dulu mitranya, atau undang ia sebagai anggota.",
  "text: Staff and admins can't work for a partner. Clear their partner first.": "Staf dan admin tidak boleh bekerja pada mitra. Kosongkan dulu mitranya.",
  "text: Staff have paused your shop, so it can't record sales.": "Staf menjeda toko Anda, jadi Anda tidak bisa mencatat penjualan.",
  "text: That account has been disabled.": "Akun itu sudah dinonaktifkan.",
  "text: That account needs a code to sign in, and this page can't take one.": "Akun itu memerlukan kode untuk masuk, dan halaman ini tidak bisa menerimanya.",
  "text: That code is wrong or has expired.": "Kode itu salah atau kedaluwarsa.",
  "text: That didn't go through, because this has changed since you saw it. Please check it and try again.": "Tidak berhasil karena ini berubah sejak Anda melihatnya. Periksa, lalu coba lagi.",
  "text: That email address already has an account. If it's yours, sign in.": "Alamat email itu sudah punya akun. Jika itu milik Anda, silakan masuk.",
  "text: That isn't a valid email address.": "Alamat email itu tidak valid.",
  "text: That isn't a valid name or email address.": "Nama atau alamat email itu tidak valid.",
  "text: That isn't your current password.": "Itu bukan kata sandi Anda saat ini.",
  "text: That isn't your password.": "Itu bukan kata sandi Anda.",
  "text: That isn't your reply.": "Itu bukan balasan Anda.",
  "text: That name or email address already has an account.": "Nama atau alamat email itu sudah punya akun.",
  "text: That name or email address already has an account. If it's yours, sign in.": "Nama atau alamat email itu sudah punya akun. Jika itu milik Anda, silakan masuk.",
  "text: That partner isn't taking new sales. Choose another.": "Mitra itu sedang tidak menerima penjualan baru. Pilih yang lain.",
  "text: That password is too common.": "Kata sandi itu terlalu umum.",
  "text: That person no longer has an account.": "Orang itu sudah tidak punya akun.",
  "text: That problem is already on the list.": "Masalah itu sudah ada di daftar.",
  "text: That problem isn't on the list.": "Masalah itu tidak ada di daftar.",
  "text: That purchase isn't in your name. Sign in with the email address that you gave the reseller.": "Pembelian itu bukan atas nama Anda. Masuklah dengan alamat email yang Anda berikan kepada reseller.",
  "text: That town already has a partner with this name.": "Di kota itu sudah ada mitra dengan nama ini.",
  "text: The buyer can't be you, or anyone else from your shop.": "Pembelinya tidak boleh Anda sendiri atau orang lain dari toko Anda.",
  "text: The password can't be the name that you sign in with.": "Kata sandi tidak boleh sama dengan nama untuk masuk.",
  "text: The password is too long. It can be at most {count} bytes.": "Kata sandi terlalu panjang. Paling banyak {count} bita.",
  "text: The password is too long. It can have at most {count} characters.": "Kata sandi terlalu panjang. Paling banyak {count} karakter.",
  "text: The password is too short. It needs at least {count} characters.": "Kata sandi terlalu pendek. Paling sedikit {count} karakter.",
  "text: There have been too many attempts. Try again later.": "Terlalu banyak percobaan. Coba lagi nanti.",
  "text: There's no such partner.": "Mitra itu tidak ada.",
  "text: There's no such review.": "Ulasan itu tidak ada.",
  "text: There's no such sale among yours.": "Penjualan itu tidak ada di antara penjualan Anda.",
  "text: This link has been used or has expired.": "Tautan ini sudah dipakai atau kedaluwarsa.",
  "text: This sale has already been canceled.": "Penjualan ini sudah dibatalkan.",
  "text: This sale has been reviewed, so it can't be canceled.": "Penjualan ini sudah diulas, jadi tidak bisa dibatalkan.",
  "text: This sale was canceled, so it can't be reviewed.": "Penjualan ini dibatalkan, jadi tidak bisa diulas.",
  "text: This site can't send email yet.": "Situs ini belum bisa mengirim email.",
  "text: This site has no room to save that. Please try again later.": "Situs ini kehabisan ruang penyimpanan. Silakan coba lagi nanti.",
  "text: Those details don't match an account.": "Data itu tidak cocok dengan akun mana pun.",
  "text: You aren't allowed to do that.": "Anda tidak diizinkan melakukan itu.",
  "text: You don't have enough storage left for that.": "Ruang penyimpanan Anda tidak cukup.",
  "text: You or a colleague have already replied.": "Anda atau rekan Anda sudah membalas.",
  "text: You sign in with your organization's account, so you can't add another way to sign in.": "Anda masuk dengan akun organisasi, jadi tidak bisa menambah cara masuk lain.",
  "text: You work for one of this sale's partners, so you can't review it.": "Anda bekerja pada salah satu mitra penjualan ini, jadi tidak bisa mengulasnya.",
  "text: You've already been invited. To choose a password, open the link in your invitation. If that's lost or has expired, ask to be invited again.": "Anda sudah diundang. Untuk memilih kata sandi, buka tautan dalam undangan Anda. Jika hilang atau kedaluwarsa, mintalah diundang lagi.",
  "text: You've already reviewed this purchase.": "Anda sudah mengulas pembelian ini.",
  "text: Your account has been created. Please sign in.": "Akun Anda sudah dibuat. Silakan masuk.",
  "text: The list of problems has just changed. Check who gets your stars, and send it again.": "Daftar masalah baru saja berubah. Periksa penerima bintang Anda, lalu kirim lagi.",
  "text: Write a note of up to 600 characters.": "Tulis catatan, paling banyak 600 karakter.",
  "text: Another ruling or dispute has come. Read it, and then send yours again.": "Ada putusan atau sanggahan baru. Baca dulu, lalu kirim lagi putusan Anda.",
  "text: Each problem goes to just one partner.": "Setiap masalah hanya ditanggung satu mitra.",
  "text: You wrote this review, so you can't rule on it.": "Anda menulis ulasan ini, jadi tidak bisa memutuskannya.",
  "text: You work for one of this sale's partners, so you can't rule on it.": "Anda bekerja pada salah satu mitra penjualan ini, jadi tidak bisa memutuskannya.",
  "text: Struck out": "Dicoret",
  "text: There are none.": "Tidak ada.",
  "text: The buyer ticked nothing.": "Pembeli tidak mencentang apa pun.",
  "text: The buyer ticked:": "Pembeli mencentang:",
  "text: Staff have hidden this comment.": "Staf menyembunyikan komentar ini.",
  "text: No problem is charged, so it counts for all three.": "Tidak ada masalah yang ditanggung, jadi ulasan ini dihitung untuk ketiganya.",
  "text: It counts for nobody.": "Ulasan ini tidak dihitung untuk siapa pun.",
  "text: Staff let it stand": "Staf membiarkannya tetap",
  "text: Staff charged it afresh": "Staf menetapkan ulang penanggungnya",
  "text: Staff struck it out": "Staf mencoretnya",
  "text: Ruled on": "Diputuskan",
  "text: Latest rulings": "Putusan terbaru",
  "text: Older rulings": "Putusan lebih lama",
  "text: Give a reason of up to 600 characters.": "Tulis alasan, paling banyak 600 karakter.",
  "text: Only a partner who receives these stars can dispute them.": "Hanya mitra yang menerima bintang ini yang bisa menyanggahnya.",
  "text: You or a colleague have already disputed this review.": "Anda atau rekan Anda sudah menyanggah ulasan ini.",
  "text: You disputed this review, so you can't rule on it.": "Anda pernah menyanggah ulasan ini, jadi tidak bisa memutuskannya.",
  "text: Open dispute": "Sanggahan terbuka",
  "text: Answered dispute": "Sanggahan terjawab",
  "text: Dispute": "Sanggah",
  "text: Send the dispute": "Kirim sanggahan",
  "text: Your reason, which only the staff and your colleagues can read": "Alasan Anda, yang hanya bisa dibaca staf dan rekan Anda",
  "text: Your business can dispute this review once. It counts as before unless staff rule otherwise.": "Usaha Anda hanya bisa menyanggah ulasan ini sekali. Ulasan tetap dihitung, kecuali staf memutuskan lain.",
  "text: Rule on this review": "Putuskan ulasan ini",
  "text: See its rulings, or rule again": "Lihat putusan, atau putuskan lagi",
  "text: Your ruling has been saved.": "Putusan Anda sudah disimpan.",
  "text: Every ruling, latest first": "Semua putusan, dari yang terbaru",
  "site/src/ruling_form.Say.charged_to: Who is charged with “{name}”": "Yang menanggung “{name}”",
  "site/src/ruling_form.Say.retired: {name} (retired)": "{name} (diarsipkan)",
  "text: Your ruling": "Putusan Anda",
  "text: What went wrong, and who is charged": "Masalahnya, dan siapa yang menanggung",
  "text: Who would receive the stars": "Yang akan menerima bintangnya",
  "text: Your note, which every member can read": "Catatan Anda, yang bisa dibaca semua anggota",
  "text: Send the ruling": "Kirim putusan",
  "text: Let it stand": "Biarkan tetap",
  "text: Charge it afresh": "Tetapkan ulang penanggungnya",
  "text: Strike it out": "Coret ulasan ini",
  "text: New since you opened this form": "Yang baru sejak Anda membuka formulir ini",
  "text: Disputes": "Sanggahan",
  "text: Reviews with open disputes, longest waiting first.": "Ulasan dengan sanggahan terbuka, dari yang paling lama menunggu.",
  "text: No review is waiting.": "Tidak ada ulasan yang menunggu.",
  "text: No later review is waiting.": "Tidak ada ulasan berikutnya yang menunggu.",
  "text: Longest waiting": "Paling lama menunggu",
  "text: Later disputes": "Sanggahan berikutnya",
  "text: A row": "Satu baris",
  "text: {row} was removed while you were editing, and you've changed it.": "{row} dihapus saat Anda mengubahnya.",
  "text: {row} changed while you were editing, and you've removed it.": "{row} berubah saat Anda menyunting, padahal Anda menghapusnya.",
  "text: These were put in another order while you were editing.": "Urutannya diubah saat Anda menyunting.",
  "text: The form that you sent before this page loaded was saved.": "Formulir yang Anda kirim sebelum halaman ini dimuat sudah tersimpan.",
  "text: You removed a row.": "Anda menghapus satu baris.",
  "text: This wasn't sent, because you've continued it in another tab.": "Ini tidak dikirim karena Anda sudah melanjutkannya di tab lain.",
  "text: This device can't store all of your changes, so keep this page open.": "Perangkat ini tidak bisa menyimpan semua perubahan Anda, jadi biarkan halaman ini terbuka.",
  "text: This wasn't sent, because what you sent before may have been saved.": "Ini tidak dikirim karena kiriman Anda sebelumnya mungkin sudah tersimpan.",
  "text: These couldn't be put back:": "Yang berikut tidak bisa dikembalikan:",
  "text: It was saved": "Sudah tersimpan",
  "text: It wasn't saved": "Tidak tersimpan",
  "text: Continue here": "Lanjutkan di sini",
  "text: Discard all of your changes, including the ones that you've just made?": "Buang semua perubahan Anda, termasuk yang baru saja dibuat?",
  "text: Keep them": "Jangan dibuang",
  "text: Discard": "Buang",
  "text: Discard them all": "Buang semuanya",
  "text: Something that you sent earlier may not have been saved.": "Ada kiriman Anda sebelumnya yang mungkin belum tersimpan.",
  "text: Something that you sent earlier wasn't saved.": "Ada kiriman Anda sebelumnya yang tidak tersimpan.",
  "text: See it": "Lihat",
  "text: You typed this earlier, and it hasn't been saved.": "Anda mengetik ini sebelumnya, dan belum tersimpan.",
  "text: This page is finding out whether this was saved.": "Halaman ini sedang memeriksa apakah ini sudah tersimpan.",
  "text: This may already have been saved. Please check once you have a connection, and then say which.": "Ini mungkin sudah tersimpan. Periksa setelah Anda terhubung, lalu pilih jawabannya.",
  "text: This wasn't saved. Please send it again.": "Ini tidak tersimpan. Silakan kirim lagi.",
  "text: You typed this in another tab, and it hasn't been saved.": "Anda mengetik ini di tab lain, dan belum tersimpan.",
  "text: Another tab is sending this.": "Tab lain sedang mengirim ini.",
  "site/src/move_notice.Say.left: You no longer work for {name}, so you can't send anything in its name.": "Anda tidak lagi bekerja untuk {name}, jadi Anda tidak bisa mengirim apa pun atas namanya.",
  "text: In the name of": "Atas nama",
  "text: You no longer work for the partner that this form names, so nothing was saved. You can still copy what you typed.": "Anda tidak lagi bekerja untuk mitra yang disebut di formulir ini, jadi tidak ada yang tersimpan. Anda masih bisa menyalin tulisan Anda."
}
